// A segment is a stretch of the recording that's coded with no knowledge of the others, so that all
// cores can work at once. It's a series of blocks, each with changes to the model and then
// corrections to what the model predicts.
part format/segment

import ./changes { ChangeCoder, Changes }
import ./corrections { CorrectionCoder }
import ./model { Model, Glance }
import ./range_coder { Cursor, Decoder, Encoder, Malformed }
import ./samples { is_faithful, is_within, wire_count }
import ./settings { Rate, Settings }
import ./tracker { Tracker }
import ./wheel { BlockBits }

pub const max_frames = 1 << 18
pub type FrameCount = Int where 1 <= it <= max_frames

// The largest corrections take about 14 bytes a frame, and changing every term in every block takes
// as many again. This is over twice their sum.
pub const max_payload_size = 64 * max_frames

pub data Segment { frames: FrameCount, payload: List<u8> } where payload.size <= max_payload_size

// The file has this many bytes around each payload.
pub const framing_size = 12

// What happened in a block, and how many bytes it took. The first block of a segment is also
// charged for starting it. `wheel` is none if the block is coded directly.
pub data BlockLog {
  frames: Size,
  bytes: Size,
  changes: Changes,
  is_corrected: Bool,
  wheel: Glance?,
}

pub fn BlockLog.is_locked(self) -> Bool { @wheel is not none }

pub data Encoded { segment: Segment, log: List<BlockLog> }
pub data Decoded { samples: List<i16>, log: List<BlockLog> }

// Each segment is decoded for its log, and compared with the samples. `write_blocks` is proved to
// pass that check, but a fault in the machine should stop the run while the user has the original.
pub fn encode(samples: [i16], settings: Settings) -> Encoded {
  require samples.size % wire_count == 0, 0 < samples.size <= max_frames * wire_count

  claim is_faithful(decode(result.segment, settings).samples, samples, settings.tolerance)

  segment = write_blocks(samples, settings)
  decoded = decode(segment, settings) catch Malformed {} { panic("a new segment can't be decoded") }
  if not is_within(decoded.samples, samples, settings.tolerance) {
    panic("a new segment isn't within the chosen error")
  }

  Encoded { segment, log: decoded.log }
}

pub fn decode(segment: Segment, settings: Settings) -> Decoded {
  claim if succeeds { result.samples.size == 3 * segment.frames }
  claim every original: List<i16> {
    if segment.restores(original, settings) {
      succeeds and is_faithful(result.samples, original, settings.tolerance)
    }
  }

  // The blocks account for every frame, and for every byte that the segment takes in the file.
  claim if succeeds { result.log.sum(block => block.frames) == segment.frames }
  claim if succeeds {
    result.log.sum(block => block.bytes) == framing_size + segment.payload.size
  }

  block_bits = block_bits_for(settings.rate)
  var decoder = Decoder(segment.payload), model = Model()
  var change_coder = ChangeCoder(), correction_coder = CorrectionCoder(settings.tolerance)
  var samples = List.filled(segment.frames * wire_count, i16(0)), log = List<BlockLog>()
  var frame = 0, charged = 0
  while frame < segment.frames {
    spec known = Known { model, change_coder, correction_coder }
    spec done = frame * wire_count

    invariant every original: List<i16> {
      if segment.restores(original, settings) {
        known.end_of_blocks(decoder.cursor(), original, frame, block_bits) == segment.payload.size
          and is_faithful(samples[..done], original[..done], settings.tolerance)
      }
    }

    // All that has been read so far has been charged to some block.
    invariant frame == 0 or charged == framing_size + decoder.position
    invariant charged == log.sum(entry => entry.bytes)

    frames = min(1 << block_bits, segment.frames - frame)
    edit block = samples[frame * wire_count..(frame + frames) * wire_count]

    changes = change_coder.read(edit decoder)
    model.apply(changes, block_bits)
    model.predict(edit block)
    is_corrected = correction_coder.read(edit decoder, edit block)

    bytes = framing_size + decoder.position - charged
    log.push(BlockLog { frames, bytes, changes, is_corrected, wheel: model.glance() })
    model.advance(frames)
    frame += frames
    charged += bytes
  }

  if decoder.position != segment.payload.size { fail Malformed {} }
  Decoded { samples, log }
}

fn write_blocks(samples: [i16], settings: Settings) -> Segment {
  proved require samples.size % wire_count == 0

  claim result.restores(samples, settings)

  // Whatever the tracker proposes, the segment is never refused, and its samples all come back.
  claim if decode(result, settings) fails _ { false }
  claim if decode(result, settings) returns decoded {
    is_faithful(decoded.samples, samples, settings.tolerance)
  }

  block_bits = block_bits_for(settings.rate)
  frame_count = samples.size / wire_count
  var encoder = Encoder(), model = Model()
  var tracker = Tracker(settings.tolerance, settings.rate, block_bits)
  var change_coder = ChangeCoder(), correction_coder = CorrectionCoder(settings.tolerance)
  var predicted = List.filled(wire_count << block_bits, i16(0)), frame = 0
  spec at_first = Known { model, change_coder, correction_coder }
  while frame < frame_count {
    spec known = Known { model, change_coder, correction_coder }

    invariant every coded: List<u8> {
      if encoder.cursor(coded) is some(now) {
        Cursor.at_start(coded) is some(start)
          and at_first.end_of_blocks(start, samples, 0, block_bits)
            == known.end_of_blocks(now, samples, frame, block_bits)
      }
    }

    frames = min(1 << block_bits, frame_count - frame)
    block = samples[frame * wire_count..(frame + frames) * wire_count]
    spec before = Known { model, change_coder, correction_coder }
    spec encoder_before = encoder
    predicted.truncate(block.size)
    changes = update_model(edit model, edit tracker, block, frame, edit predicted, settings)
    change_coder.write(edit encoder, changes)
    correction_coder.write(edit encoder, block, predicted)
    model.advance(frames)
    prove every coded: List<u8> {
      if encoder.cursor(coded) is some(next) {
        encoder_before.cursor(coded) is some(start)
          and before.past_block(start, block, frames, block_bits)
            == (Known { model, change_coder, correction_coder }, next)
      }
    }

    frame += frames
  }

  Segment { frames: frame_count, payload: encoder.finish() }
}

// Makes any changes that the model needs for a block, and returns them.
fn update_model(
  edit model: Model,
  edit tracker: Tracker,
  block: [i16],
  frame: Size,
  edit predicted: [i16],
  settings: Settings,
) -> Changes {
  spec bits = block_bits_for(settings.rate)
  claim if result.is_empty() {
    model == old model
  } else {
    (old model).changed(result, bits) returns _ and (old model).changed(result, bits) == model
  }

  claim if predicted.size % wire_count == 0 {
    predicted == model.prediction(predicted.size / wire_count)
  }

  // Nothing is changed for as long as the model is good enough.
  model.predict(edit predicted)
  if is_within(predicted, block, settings.tolerance) and not tracker.is_faint(model) {
    return Changes {}
  }

  changes = tracker.propose(model, block, frame)
  if not changes.is_empty() {
    model.apply(changes, block_bits_for(settings.rate)) catch Malformed {} {
      panic("only a wheel is ever steered")
    }

    model.predict(edit predicted)
  }

  changes
}

// At any usual rate a block lasts from 1/16 to 1/8 of a second, which is a few turns of the wheel.
pub fn block_bits_for(rate: Rate) -> BlockBits { u64(rate / 16).bit_width().clamp(6, 16) }
