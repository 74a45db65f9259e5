// What a segment's payload means. The writer is proved to make one that `restores` its samples, and
// the decoder to be faithful to any samples that a payload `restores`.
part of segment

// What the writer and the reader both know between two blocks.
spec data Known { model: Model, change_coder: ChangeCoder, correction_coder: CorrectionCoder }

spec fn Segment.restores(self, original: [i16], settings: Settings) -> Bool {
  opaque

  known = Known {
    model: Model(),
    change_coder: ChangeCoder(),
    correction_coder: CorrectionCoder(settings.tolerance),
  }

  original.size == @frames * wire_count
    and Cursor.at_start(@payload) is some(start)
    and known.end_of_blocks(start, original, 0, block_bits_for(settings.rate)) == @payload.size
}

// Returns where the blocks from this frame on end. It's none unless they all bring their samples
// within the tolerance of the original ones.
spec fn Known.end_of_blocks(
  self,
  start: Cursor,
  original: [i16],
  frame: Int,
  block_bits: BlockBits,
) -> Int? {
  decreases original.size - frame

  frames = min(1 << block_bits, original.size / wire_count - frame)
  if frame < 0 or frames <= 0 { return start.position }
  block = original[frame * wire_count..(frame + frames) * wire_count]
  (known, next) = try @past_block(start, block, frames, block_bits)
  known.end_of_blocks(next, original, frame + frames, block_bits)
}

spec fn Known.past_block(
  self,
  start: Cursor,
  original: [i16],
  frames: Size,
  block_bits: BlockBits,
) -> (Known, Cursor)? {
  opaque

  (changes, change_coder, at_corrections) = try @change_coder.changes_at(start)
  model = if changes.is_empty() { @model } else { try @model.changed(changes, block_bits) }
  predicted = model.prediction(frames)
  (correction_coder, next) = try @correction_coder.past_block(at_corrections, original, predicted)
  (Known { model: try model.advanced(frames), change_coder, correction_coder }, next)
}
