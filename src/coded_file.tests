// Helpers that code a recording onto a fake disk, and restore it from there.
import io
import system { FakeDisk }
import ./decoding { Format }
import ./encoding { encode }
import ./file_format { FileReader }
import ./report { Report }
import ./samples
import ./segment { FrameCount }
import ./settings { Settings }
import ./span { Span }

with Fs, Disk, FileInfo, FileControl = FakeDisk.new()

pub fn counting(frames: Size) -> List<u8> {
  samples.to_bytes(List.filled_by(3 * frames, i => i16(i)))
}

// A frame lasts a millisecond, and a block has 64 of them.
pub const exact = Settings { rate: 1_000, scale: 1, tolerance: 0 }
pub const all_moments = 1_000

// Codes a recording into the file `coded`.
pub fn code(raw: [u8], settings: Settings, segment_frames: FrameCount) -> Report {
  Fs.files["raw"] = copy raw
  var coded = List<u8>()
  report =
    encode(io.reader("raw"), settings, all_moments, segment_frames, part => coded.extend(part))
  Fs.files["coded"] = coded
  report
}

pub fn restore(span: Span, format: Format = :raw) -> List<u8> {
  var file = FileReader(io.reader("coded")), restored = List<u8>()
  decoding.decode(edit file, span, format, part => restored.extend(part))
  restored
}
