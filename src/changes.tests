test "changes are read back as they were written" (generated: List<Changes>) {
  var blocks = copy generated
  for edit changes in blocks {
    changes.terms.sort_by(change => change.term.index())
    changes.terms.dedup_by(change => change.term.index())
  }

  var encoder = Encoder(), writer = ChangeCoder()
  for changes in blocks { writer.write(edit encoder, changes) }
  bytes = encoder.finish()

  var decoder = Decoder(bytes), reader = ChangeCoder()
  for changes in blocks { expect reader.read(edit decoder) == changes }
  expect decoder.position == bytes.size
}
