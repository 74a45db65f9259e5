test "the wires peak in turn, and come round again after a cycle" {
  var generator = Generator(3_000)
  samples = generator.record(61, _ => Running { peaks: [100.0, 200.0, 300.0] })

  // A cycle is 60 frames, and the generator starts 3 frames after wire A's peak.
  expect [samples[3 * 57], samples[3 * 17 + 1], samples[3 * 37 + 2]] == [100, 200, 300]
  expect samples[180..] == samples[..3]
}
