// The coded file. Numbers are little-endian.
//
//   header    "3PW" and the version, 1
//             4 bytes  frames in a second
//             8 bytes  picovolts in a count
//             2 bytes  tolerance in counts
//             4 bytes  checksum
//   segments  4 bytes  frames, from 1 to 2^18
//             4 bytes  size of the payload, up to 2^24
//             the payload, which segment.stet describes
//             4 bytes  checksum
//   end       a segment with no frames, whose payload is the 0 to 5 bytes after the last frame
//
// Each checksum is the CRC-32 of all that's before it, apart from the other checksums. So it also
// catches a segment that's missing, out of order or from another file.
import crc { crc32 }
import io
import ./elapsed { Elapsed }
import ./samples { Leftover, frame_bytes }
import ./segment { FrameCount, Segment, framing_size, max_payload_size }
import ./settings { Rate, Scale, Settings, Volts }

const signature: [u8; 4] = ['3', 'P', 'W', 1]
const header_size = 18
const segment_header_size = 8
const checksum_size = 4

pub table Damage | symptom: Str {
  cut_short      | "is cut short"
  corrupt        | "is damaged"
  extra_bytes    | "has extra bytes"
}

// The first `good_frames` can still be restored from a damaged file.
pub type BadFile = not_coded | bad_header | damaged(Damage, good_frames: Size, rate: Rate)

pub BadFile is Shown {
  fn text(self) -> Text {
    match self {
      :not_coded => "that isn't a coded recording"
      :bad_header => "the coded file's header is damaged"
      :damaged(damage, good_frames, rate) =>
        "the coded file {damage.symptom} after {Elapsed.at_frame(good_frames, rate)}"
    }
  }
}

// Returns the parts of a file, which have to be asked for in order.
pub type FileWriter { checksum: u32 = 0, pub readonly size: Size = 0 }

pub fn FileWriter.new() -> FileWriter { FileWriter {} }

pub fn FileWriter.header(edit self, settings: Settings) -> List<u8> {
  var part = copy signature[..]
  part.put_le32(u32(settings.rate))
  part.put_le64(u64(settings.scale.units))
  part.put_le16(u16(settings.tolerance))
  @seal(part)
}

pub fn FileWriter.segment(edit self, segment: Segment) -> List<u8> {
  claim result.size == framing_size + segment.payload.size

  @seal(framed(segment.frames, segment.payload))
}

pub fn FileWriter.end(edit self, leftover: Leftover) -> List<u8> { @seal(framed(0, leftover)) }

fn FileWriter.seal(edit self, take part: List<u8>) -> List<u8> {
  @checksum = crc32(@checksum, part)
  part.put_le32(@checksum)
  @size += part.size
  part
}

fn framed(frames: Size, payload: [u8]) -> List<u8> {
  concat([u32(frames).le_bytes(), u32(payload.size).le_bytes(), payload])
}

// `frames` counts those in the segments that have been read. `leftover` is empty until the end.
pub type FileReader {
  input: io.Reader,
  checksum: u32,
  pub readonly settings: Settings,
  pub readonly frames: Size = 0,
  pub readonly has_ended: Bool = false,
  pub readonly leftover: Leftover = [],
}

pub fn FileReader.new(take input: io.Reader) -> FileReader {
  _ = input.fill(header_size + checksum_size)
  header = input.buffered()
  if not header.starts_with(signature) { fail BadFile.not_coded }
  checksum = header.le32(header_size) else fail BadFile.bad_header
  if checksum != crc32(0, header[..header_size]) { fail BadFile.bad_header }
  settings = parse_settings(header) else fail BadFile.bad_header

  input.skip(header_size + checksum_size)
  FileReader { input, checksum, settings }
}

fn parse_settings(header: [u8]) -> Settings? {
  Settings {
    rate: try Rate.of(try header.le32(4)),
    scale: try Scale.of(Volts.units(try header.le_i64(8))),
    tolerance: try header.le16(16),
  }
}

pub fn FileReader.bytes_read(self) -> Size { @input.position() }

// Returns none once the file has ended as it should.
pub fn FileReader.next(edit self) -> Segment? {
  claim if succeeds {
    @frames == old @frames + (result?.frames else 0) and @has_ended == (result is none)
  }

  // Whatever a file says, only this many of its bytes are asked for at once.
  claim before io.Reader.fill(_, size) { size < 17_000_000 }

  if @has_ended { return none }

  @fill(segment_header_size)
  frame_count = @input.buffered().load_le32(0)
  payload_size = Int(@input.buffered().load_le32(4))

  // The size has to be used before the checksum can vouch for it.
  if payload_size > (if frame_count == 0 { frame_bytes - 1 } else { max_payload_size }) {
    fail @damaged(:corrupt)
  }

  size = segment_header_size + payload_size
  @fill(size + checksum_size)
  part = @input.buffered()[..size]
  checksum = crc32(@checksum, part)
  if checksum != @input.buffered().load_le32(size) { fail @damaged(:corrupt) }

  payload = copy part[segment_header_size..]
  @checksum = checksum
  @input.skip(size + checksum_size)
  if frame_count == 0 {
    if @input.fill(1) > 0 { fail @damaged(:extra_bytes) }
    @has_ended = true
    @leftover = payload
    return none
  }

  frames = FrameCount.of(frame_count) else fail @damaged(:corrupt)
  @frames += frames
  Segment { frames, payload }
}

fn FileReader.fill(edit self, size: Size) {
  if @input.fill(size) >= size { return }

  // If the file still has its end, it's the size that's wrong.
  fail @damaged(if @has_end_buffered() { :corrupt } else { :cut_short })
}

fn FileReader.has_end_buffered(self) -> Bool {
  for size in framing_size..framing_size + frame_bytes {
    last = @input.buffered().last_items(size)
    if last.size < size { break }
    end = framed(0, last[segment_header_size..size - checksum_size])

    // If it's the end's own size that has grown, only its checksum tells that from a cut.
    if last.starts_with(end) or last.load_le32(end.size) == crc32(@checksum, end) { return true }
  }

  false
}

fn FileReader.damaged(self, damage: Damage) -> BadFile { :damaged(damage, @frames, @settings.rate) }
