test "the longest gaps are kept, in order" (steps: List<(u8, u8)>) {
  var coverage = Coverage.new(), now = 0s, lengths = List<Duration>(), previous_cost = 0s
  for number, (pause, cost) in steps {
    start = now + 1ms * pause
    now = start + 1ms * cost
    coverage.add(Sample { threads: [] }, Pass { number, start, end: now })
    if number > 0 { lengths.push(previous_cost + 1ms * pause + 1ms * cost) }
    previous_cost = 1ms * cost
  }

  expect coverage.samples == steps.size
  expect coverage.longest_gaps.map(gap => gap.length())
    == lengths.sorted().reversed().first_items(5)
  expect coverage.gap_total.micros() == lengths.sum(length => length.micros())
}

test "what a sample couldn't see is counted" (samples: List<Sample>) {
  var coverage = Coverage.new()
  for number, sample in samples { coverage.add(sample, Pass { number, start: 0s, end: 0s }) }
  expect coverage.missing_threads == samples.count(sample => sample.has_missed_threads)
  expect coverage.missing_descriptors == samples.count(sample => sample.descriptors is none)
  expect coverage.traced == samples.count(sample => sample.is_traced)
}
