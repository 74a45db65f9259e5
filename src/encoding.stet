// Codes a whole recording as it's read, on all cores, in memory that doesn't grow with its length.
import cores
import io
import ./file_format { FileWriter }
import ./moments { Ledger }
import ./report { Report }
import ./samples { Leftover, frame_bytes }
import ./segment { Encoded, FrameCount }
import ./settings { Rate, Settings }

// Coded segments are written out this many at a time.
const batch_size = 64

// A feeder that fails to start sends no bytes, and a WAV file's header would shift the wires.
pub type BadRecording = empty | wav

pub BadRecording is Shown {
  fn text(self) -> Text {
    match self {
      :empty => "the recording is empty"
      :wav => "the recording is a WAV file, but raw samples are needed"
    }
  }
}

const wav_mark_size = 12

// Looks at the recording's first bytes, and leaves them to be read.
pub fn check_start(edit input: io.Reader) {
  if input.fill(wav_mark_size) == 0 { fail BadRecording.empty }
  if is_wav(input.buffered()) { fail BadRecording.wav }
}

// The four bytes between its two words are a size.
fn is_wav(start: [u8]) -> Bool {
  start.size >= wav_mark_size
    and (start.starts_with("RIFF") or start.starts_with("RF64"))
    and start[8..].starts_with("WAVE")
}

// Passes the coded file to `write`, a part at a time.
pub fn encode(
  take input: io.Reader,
  settings: Settings,
  moment_count: Size,
  segment_frames: FrameCount = segment.max_frames,
  write: fn([u8]) fails io.Error,
) -> Report {
  var file = FileWriter(), ledger = Ledger(settings.rate, moment_count)
  var source = Source(input, segment_frames, settings.rate)
  write(file.header(settings))
  loop {
    (batch, rest) = encode_batch(source, settings)
    source = rest
    for encoded in batch {
      write(file.segment(encoded.segment))
      for block in encoded.log { ledger.add(block) }
    }

    if batch.size < batch_size { break }
  }

  leftover: Leftover = copy source.input.buffered()
  write(file.end(leftover))
  Report { settings, coded_bytes: file.size, leftover_bytes: leftover.size, ledger }
}

fn encode_batch(take source: Source, settings: Settings) -> (List<Encoded>, Source) {
  source.left_in_batch = batch_size
  cores.fold_stream(
    source,
    Source.next,
    :in_order,
    List<Encoded>(),
    raw => segment.encode(samples.from_bytes(raw), settings),
    (edit batch, take encoded) => batch.push(encoded),
  )
}

type Source { input: io.Reader, segment_bytes: Size, block_bytes: Size, left_in_batch: Size = 0 }

fn Source.new(take input: io.Reader, segment_frames: FrameCount, rate: Rate) -> Source {
  // Only tests have segments of less than two blocks.
  block_frames = min(1 << segment.block_bits_for(rate), segment_frames / 2)
  Source {
    input,
    segment_bytes: segment_frames * frame_bytes,
    block_bytes: block_frames * frame_bytes,
  }
}

// Returns the bytes of the next segment, or none at the end of the batch or of the recording.
fn Source.next(edit self) -> List<u8>? {
  if @left_in_batch == 0 { return none }
  @left_in_batch -= 1

  var raw = List<u8>()
  raw.reserve(@segment_bytes)
  @fill(edit raw, @segment_bytes - @block_bytes)

  // It takes a whole block to lock. If the last segment would have less, it gets one from this one.
  left = in_whole_frames(@input.fill(2 * @block_bytes))
  if not @block_bytes < left < 2 * @block_bytes { @fill(edit raw, @segment_bytes) }

  if raw.is_empty() { none } else { raw }
}

// Reads until `raw` has this size, or the recording has no more whole frames. Any part of one stays
// in the input's buffer.
fn Source.fill(edit self, edit raw: List<u8>, size: Size) {
  while raw.size < size and @input.fill(frame_bytes) >= frame_bytes {
    count = min(in_whole_frames(@input.buffered().size), size - raw.size)
    raw.extend(@input.buffered()[..count])
    @input.skip(count)
  }
}

fn in_whole_frames(bytes: Size) -> Size { bytes - bytes % frame_bytes }
