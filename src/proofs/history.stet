// What only the proofs in history.stet and sightings.stet need.
part of history

// Each followed signal is in one group, which has its forecast.
spec fn are_forecasts(
  groups: [(SignalSet, Forecast)],
  sample: Sample,
  followed: SignalSet,
) -> Bool {
  opaque

  (every signal: Signal {
    followed.has(signal) == any group in groups { group.0.has(signal) }
  })
    and (every group in groups {
      every signal: Signal {
        if group.0.has(signal) { group.1.describes(sample, signal) }
      }
    })
    and every a in groups {
      every b in groups {
        every signal: Signal {
          if a.0.has(signal) and b.0.has(signal) { a == b }
        }
      }
    }
}

// The runs whose groups have a signal come one after another, and cover every sample.
proof fn groups_follow_in_turn(
  history: History,
  runs: [Run<(SignalSet, Forecast)>],
  signal: Signal,
) {
  require history.forecasts.has_runs(runs)
  claim every run in runs {
    if run.value.0.has(signal) { history.followed.has(signal) }
  } by {
    prove history.forecasts.seen[run.period.first.number].has(run.value)
  }

  claim every run in runs {
    every number, sample in history.samples {
      if run.value.0.has(signal) and run.period.covers(number) {
        run.value.1.describes(sample, signal)
      }
    }
  }

  claim every j in 0..runs.size {
    every i in 0..j {
      if runs[i].value.0.has(signal) and runs[j].value.0.has(signal) {
        runs[i].period.last.number < runs[j].period.first.number
      }
    }
  } by {
    spec number = runs[j].period.first.number
    prove history.forecasts.seen[number].has(runs[j].value)
    prove if runs[i].period.covers(number) { history.forecasts.seen[number].has(runs[i].value) }
  }

  claim every number in 0..history.samples.size {
    if history.followed.has(signal) {
      any run in runs { run.value.0.has(signal) and run.period.covers(number) }
    }
  }
}

// What has been found for each run is true, and takes in all of these stints.
spec fn History.has_found<T>(
  self,
  found: [Map<ThreadName, Sighting>],
  runs: [Run<T>],
  stints: [Run<Thread>],
  has_part: fn(Thread) -> Bool,
) -> Bool {
  found.size == runs.size
    and (every i, run in runs {
      every name, seen in found[i] {
        seen.thread == name and @bears_out(seen, run.period, has_part)
      }
    })
    and every i, run in runs {
      every stint in stints {
        if has_part(stint.value) { is_noted(found[i], stint, run.period) }
      }
    }
}

spec fn is_noted(found: Map<ThreadName, Sighting>, stint: Run<Thread>, period: Period) -> Bool {
  first = max(period.first.number, stint.period.first.number)
  last = min(period.last.number, stint.period.last.number)
  first > last
    or (found.get(ThreadName { id: stint.value.id, name: stint.value.name }) is some(seen)
      and seen.first.number <= first
      and last <= seen.last.number)
}
