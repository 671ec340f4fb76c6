// Lemmas for the claims in history.stet.
part of history

// The runs whose groups have a signal come one after another, and cover every sample.
proof fn groups_follow_in_turn(
  history: History,
  runs: [Run<(SignalSet, Forecast)>],
  signal: Signal,
) {
  require history.forecasts.has_runs(runs)
  claim every run in runs {
    if run.value.0.has(signal) { history.followed.has(signal) }
  } by {
    prove history.forecasts.seen[run.period.first.number].has(run.value)
  }

  claim every run in runs {
    every number, sample in history.samples {
      if run.value.0.has(signal) and run.period.covers(number) {
        run.value.1.describes(sample, signal)
      }
    }
  }

  claim every j in 0..runs.size {
    every i in 0..j {
      if runs[i].value.0.has(signal) and runs[j].value.0.has(signal) {
        runs[i].period.last.number < runs[j].period.first.number
      }
    }
  } by {
    spec number = runs[j].period.first.number
    prove history.forecasts.seen[number].has(runs[j].value)
    prove if runs[i].period.covers(number) { history.forecasts.seen[number].has(runs[i].value) }
  }

  claim every number in 0..history.samples.size {
    if history.followed.has(signal) {
      any run in runs { run.value.0.has(signal) and run.period.covers(number) }
    }
  }
}
