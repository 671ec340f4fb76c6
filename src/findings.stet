// Decides which signals deserve a warning, and what the watch comes to.
import ./checks { Grade }
import ./forecast { Risk }
import ./history { History, is_expected }
import ./periods
import ./signals { Signal, SignalSet, sighup }
import ./watch { Watch }

pub table Verdict | exit_code: u8 {
  nothing_seen    | 0
  dangerous       | 1
  failed          | 2
  unclear         | 3
}

// Most signals kill most programs by design. So unless the user chose some, the focus is on the
// usual signal for a reload, those that the process seems to expect, and any that it died of.
pub fn default_focus(watch: Watch) -> SignalSet {
  claim result.has(sighup)
  claim every signal: Signal {
    every sample in watch.history.samples {
      if is_expected(sample, signal) and signals.can_be_request(signal) { result.has(signal) }
    }
  }

  var candidates = watch.history.prepared_for().list() + [sighup]
  if watch.ending is :killed(signal) { candidates.push(signal) }
  SignalSet.of(candidates.filter(signals.can_be_request))
}

// The default focus can't take in what a thread in sigwait waits for, since Linux doesn't show it.
pub fn may_miss_awaited(watch: Watch, is_default_focus: Bool) -> Bool {
  is_default_focus and watch.history.saw_waiter()
}

// The signal in focus that killed the process, if the last sample had no window open for it.
pub fn unforeseen_killer(watch: Watch, focus: SignalSet) -> Signal? {
  claim every signal: Signal {
    (result == signal)
      == (watch.ending == :killed(signal)
        and focus.has(signal)
        and watch.history.followed.has(signal)
        and watch.history.samples.last() is some(sample)
        and every risk: Risk { not forecast.has_risk(sample, signal, risk) })
  }

  :killed(signal) = watch.ending else return none
  if not focus.has(signal) { return none }
  runs = watch.history.forecasts_of(signal)
  latest = try runs.last()
  if latest.value.risks.is_empty() { signal } else { none }
}

// A check is only about its own signal, so a program that crashes can pass them all.
pub fn has_unclean_end(watch: Watch) -> Bool {
  not watch.history.trials.is_empty() and match watch.ending {
    :exited(code) => code != 0
    :killed(_) => true
    :process_ended | :time_up | :interrupted | :failed(_) => false
  }
}

// Some sample gave one of these signals this risk, other than a signal that's expected.
pub spec fn had_risk(history: History, focus: SignalSet, risk: Risk) -> Bool {
  any signal: Signal {
    focus.has(signal)
      and not history.has_trial(signal)
      and any sample in history.samples { forecast.has_risk(sample, signal, risk) }
  }
}

// There was a sample, and some expectation deserves this grade.
pub spec fn has_grade(watch: Watch, grade: Grade) -> Bool {
  not watch.history.samples.is_empty()
    and any trial in watch.history.trials { checks.due_grade(trial, watch) == grade }
}

pub fn verdict(watch: Watch, focus: SignalSet, is_default_focus: Bool) -> Verdict {
  // Nothing is known of a signal that wasn't followed, so it would look safe.
  proved require every signal: Signal {
    if focus.has(signal) { watch.history.followed.has(signal) }
  }

  spec samples = watch.history.samples
  spec has_checks = not watch.history.trials.is_empty()
  claim result.exit_code
    == if watch.ending is :failed(_) {
      2
    } else if had_risk(watch.history, focus, :harm)
        or had_risk(watch.history, focus, :bypass)
        or has_grade(watch, :failed) {
          1
        } else if had_risk(watch.history, focus, :unclear)
            or has_grade(watch, :unclear)
            or (is_default_focus and watch.history.had_waiter())
            or (watch.ending is :killed(signal) and focus.has(signal))
            or (has_checks and watch.ending is :killed(_))
            or (has_checks and watch.ending is :exited(code) and code != 0)
            or samples.is_empty()
            or any sample in samples { sample.descriptors is none } {
              3
            } else {
              0
            }

  // The all-clear is never given if a thread could have let one of these signals kill or stop the
  // process, or have taken it from its descriptor. An expected signal is judged by its check.
  claim every signal: Signal {
    every sample in samples {
      every thread in sample.threads {
        if result.exit_code == 0 and focus.has(signal) and not watch.history.has_trial(signal) {
          not forecast.endangers(sample, thread, signal)
            and not (forecast.is_read(sample, signal) and forecast.is_open_to(thread, signal))
        }
      }
    }
  }

  // An all-clear means that every check passed.
  claim every trial in watch.history.trials {
    if result.exit_code == 0 { checks.due_grade(trial, watch) == :passed }
  }

  // It isn't given if a signal in focus did kill the process, whatever the samples showed.
  claim if watch.ending is :killed(signal) and focus.has(signal) { result.exit_code != 0 }

  // With an expectation, it isn't given after any death, or an exit with an error.
  claim if result.exit_code == 0 and not watch.history.expectations().is_empty() {
    watch.ending is :exited(0) | :process_ended | :time_up | :interrupted
  }

  if watch.ending is :failed(_) { return :failed }

  history = watch.history
  results = checks.all(watch)
  is_dangerous = was_seen(:harm, history, focus)
    or was_seen(:bypass, history, focus)
    or results.any(check => check.grade == :failed)
  if is_dangerous { return :dangerous }

  coverage = history.coverage
  is_blind = coverage.samples == 0 or coverage.missing_descriptors > 0
  is_in_doubt = was_seen(:unclear, history, focus)
    or results.any(check => check.grade == :unclear)
    or has_unclean_end(watch)
    or unforeseen_killer(watch, focus) is not none
    or may_miss_awaited(watch, is_default_focus)
  if is_blind or is_in_doubt { :unclear } else { :nothing_seen }
}

// An expected signal's check takes the place of its windows.
fn was_seen(risk: Risk, history: History, focus: SignalSet) -> Bool {
  proved require every signal: Signal {
    if focus.has(signal) { history.followed.has(signal) }
  }

  claim result == had_risk(history, focus, risk)

  focus.list().any(signal => not history.has_trial(signal) and was_seen_for(risk, history, signal))
}

fn was_seen_for(risk: Risk, history: History, signal: Signal) -> Bool {
  claim if history.followed.has(signal) {
    result == any sample in history.samples { forecast.has_risk(sample, signal, risk) }
  }

  runs = history.forecasts_of(signal)
  proof periods.leave_none_out(runs)
  prove every run in runs {
    run.value.describes(history.samples[run.period.first.number], signal)
  }

  runs.any(run => run.value.risks.has(risk))
}
