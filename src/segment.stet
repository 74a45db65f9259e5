// A segment is a stretch of the recording that's coded with no knowledge of the others, so that all
// cores can work at once. It's a series of blocks, each with changes to the model and then
// corrections to what the model predicts.
import ./changes { ChangeCoder, Changes }
import ./corrections { CorrectionCoder }
import ./model { Model, Reading }
import ./range_coder { Decoder, Encoder, Malformed }
import ./samples { is_faithful, is_within, wire_count }
import ./settings { Rate, Settings }
import ./tracker { Tracker }
import ./wheel { BlockBits }

pub const max_frames = 1 << 18
pub type FrameCount = Int where 1 <= it <= max_frames

pub data Segment { frames: FrameCount, payload: List<u8> }

// The file has this many bytes around each payload.
pub const framing_size = 12

// What happened in a block, and how many bytes it took. The first block of a segment is also
// charged for starting it.
pub data BlockLog {
  frames: Size,
  bytes: Size,
  changes: Changes,
  is_corrected: Bool,
  reading: Reading?,
}

pub fn BlockLog.is_locked(self) -> Bool { @reading is not none }

pub data Encoded { segment: Segment, log: List<BlockLog> }
pub data Decoded { samples: List<i16>, log: List<BlockLog> }

// Each segment is decoded and compared with the samples before it's returned, so that a bug stops
// the run while the user still has the original.
pub fn encode(samples: [i16], settings: Settings) -> Encoded {
  require samples.size % wire_count == 0, 0 < samples.size <= max_frames * wire_count

  claim is_faithful(decode(result.segment, settings).samples, samples, settings.tolerance)

  segment = Segment { frames: samples.size / wire_count, payload: write_blocks(samples, settings) }
  decoded = decode(segment, settings) catch Malformed {} { panic("a new segment can't be decoded") }
  if not is_within(decoded.samples, samples, settings.tolerance) {
    panic("a new segment isn't within the chosen error")
  }

  Encoded { segment, log: decoded.log }
}

pub fn decode(segment: Segment, settings: Settings) -> Decoded {
  claim if succeeds { result.samples.size == 3 * segment.frames }

  // The blocks account for every frame, and for every byte that the segment takes in the file.
  claim if succeeds { result.log.sum(block => block.frames) == segment.frames }
  claim if succeeds {
    result.log.sum(block => block.bytes) == framing_size + segment.payload.size
  }

  block_bits = block_bits_for(settings.rate)
  var decoder = Decoder(segment.payload), model = Model()
  var change_coder = ChangeCoder(), correction_coder = CorrectionCoder(settings.tolerance)
  var samples = List.filled(segment.frames * wire_count, i16(0)), log = List<BlockLog>()
  var frame = 0, charged = 0
  while frame < segment.frames {
    invariant charged == log.sum(entry => entry.bytes)
    invariant frame == 0 or charged == framing_size + decoder.position

    frames = min(1 << block_bits, segment.frames - frame)
    edit block = samples[frame * wire_count..(frame + frames) * wire_count]

    changes = change_coder.read(edit decoder)
    model.apply(changes, block_bits)
    model.predict(edit block)
    is_corrected = correction_coder.read(edit decoder, edit block)

    bytes = framing_size + decoder.position - charged
    log.push(BlockLog { frames, bytes, changes, is_corrected, reading: model.reading() })
    model.advance(frames)
    frame += frames
    charged += bytes
  }

  if decoder.position != segment.payload.size { fail Malformed {} }
  Decoded { samples, log }
}

fn write_blocks(samples: [i16], settings: Settings) -> List<u8> {
  block_bits = block_bits_for(settings.rate)
  var encoder = Encoder(), model = Model(), tracker = Tracker(settings.tolerance, block_bits)
  var change_coder = ChangeCoder(), correction_coder = CorrectionCoder(settings.tolerance)
  var predicted = List.filled(wire_count << block_bits, i16(0)), frame = 0
  for block in samples.chunks(wire_count << block_bits) {
    predicted.truncate(block.size)
    model.predict(edit predicted)

    // Nothing is changed for as long as the model is good enough.
    is_steady = is_within(predicted, block, settings.tolerance)
    changes = if is_steady { Changes {} } else { tracker.propose(model, block, frame) }
    if not changes.is_empty() {
      model.apply(changes, block_bits) catch Malformed {} { panic("only a wheel is ever steered") }
      model.predict(edit predicted)
    }

    change_coder.write(edit encoder, changes)
    correction_coder.write(edit encoder, block, predicted)
    model.advance(block.size / wire_count)
    frame += block.size / wire_count
  }

  encoder.finish()
}

// At any usual rate a block lasts from 1/16 to 1/8 of a second, which is a few turns of the wheel.
pub fn block_bits_for(rate: Rate) -> BlockBits { u64(rate / 16).bit_width().clamp(6, 16) }
