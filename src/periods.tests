type Color = red | green | blue

fn pass(number: Int) -> Pass {
  Pass { number, start: 10ms * number, end: 10ms * number + 1ms }
}

fn track(samples: [List<Color>]) -> List<Run<Color>> {
  var tracker = Tracker<Color>.new()
  for number, colors in samples { tracker.observe(colors, pass(number)) }
  tracker.runs()
}

test "a value that comes back starts a new run" {
  expect track([[:red], [:red], [], [:red]]) == [
    Run {
      value: Color.red,
      period: Period { previous: none, first: pass(0), last: pass(1), next: pass(2) },
    },
    Run { value: Color.red, period: Period { previous: pass(2), first: pass(3), last: pass(3) } },
  ]
}

test "the runs are just the unbroken stretches in which each value was seen" (
  samples: List<List<Color>>,
) {
  var expected = List<Run<Color>>()
  for first in 0..samples.size {
    for color in Color.all {
      if not samples[first].has(color) or (first > 0 and samples[first - 1].has(color)) { continue }
      var last = first
      while last + 1 < samples.size and samples[last + 1].has(color) { last += 1 }
      period = Period {
        previous: if first > 0 { pass(first - 1) } else { none },
        first: pass(first),
        last: pass(last),
        next: if last + 1 < samples.size { pass(last + 1) } else { none },
      }

      expected.push(Run { value: color, period })
    }
  }

  runs = track(samples)
  expect runs.map(run => run.period.first.number).is_sorted()
  expect runs.sorted_by(run => (run.period.first.number, Int(run.value))) == expected
}
