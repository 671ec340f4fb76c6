// What the user expects of a signal, and how one sample stands against that.
import ./forecast { Outcome }
import ./sample { Sample, Thread }
import ./signals { Signal }

pub table Way | outcome: Outcome {
  handler     | :handled
  descriptor  | :read
  sigwait     | :accepted
  ignored     | :discarded
}

pub const default_may_wait = 1s

pub data Expectation {
  signal: Signal,
  way: Way,
  may_wait: Duration = default_may_wait,
  grace: Duration? = none,  // for the start-up and for the exit
}

pub table Standing | is_ready: Bool {
  wrong            | false
  unknown          | true
  waiting          | false
  good             | true
}

pub data Assessment { standing: Standing, culprits: List<Thread> }

pub fn Expectation.assess(self, sample: Sample) -> Assessment {
  culprits = forecast.diverters(sample, @signal, @way.outcome)
  outcomes = forecast.of(sample, @signal).outcomes
  is_unread = sample.descriptors is none

  // Descriptors that couldn't be read may include the one that's expected.
  may_work = outcomes.has(@way.outcome) or (is_unread and @way == :descriptor)
  is_wrong = not culprits.is_empty()
    or (outcomes.has(:read) and @way != :descriptor)
    or not (may_work or outcomes.has(:waits))
  standing: Standing = if is_wrong {
    :wrong
  } else if is_unread or outcomes.has(:accepted) {
    :unknown
  } else if outcomes.has(:waits) {
    :waiting
  } else {
    :good
  }

  Assessment { standing, culprits }
}
