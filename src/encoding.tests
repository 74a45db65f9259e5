import system { FakeDisk }
import ./decoding
import ./file_format { FileReader }

with Fs, Disk, FileInfo, FileControl = FakeDisk.new()

test "frames keep their number and order across the edges of segments and batches" {
  frames = each(0, 1, 2, 3, 15, 16, 17, 127, 128, 129, 257)
  raw = samples.to_bytes(List.filled_by(3 * frames, i => i16(i)))
  Fs.files["raw"] = raw

  var coded = List<u8>(), restored = List<u8>()
  settings = Settings { rate: 800, scale: 1, tolerance: 0 }
  encode(io.reader("raw"), settings, segment_frames: 2, part => coded.extend(part))
  Fs.files["coded"] = coded

  var file = FileReader(io.reader("coded"))
  decoding.decode(edit file, part => restored.extend(part))
  expect restored == raw
}
