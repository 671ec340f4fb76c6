// What the user expects of a signal, and how one sample stands against that.
import ./forecast { Outcome, Risk }
import ./sample { Sample, Thread }
import ./signals { Signal }

pub table Way | outcome: Outcome {
  handler     | :handled
  descriptor  | :read
  sigwait     | :accepted
  ignored     | :discarded
}

pub const default_may_wait = 1s

pub data Expectation {
  signal: Signal,
  way: Way,
  may_wait: Duration = default_may_wait,
  grace: Duration? = none,  // for the start-up and for the exit
}

pub table Standing | is_ready: Bool {
  wrong            | false
  unknown          | true
  waiting          | false
  good             | true
}

pub data Assessment { standing: Standing, culprits: List<Thread> }

pub fn Expectation.assess(self, sample: Sample) -> Assessment {
  claim result.standing == @standing_in(sample)
  claim result.culprits == sample.threads.filter(thread => @blames(sample, thread))

  // Linux lets no program set up anything for SIGKILL or SIGSTOP.
  claim if result.standing is :good | :waiting and @signal is not 9 | 19 {
    every risk: Risk { not forecast.has_risk(sample, @signal, risk) }
  }

  claim if result.standing == :good { @can_work_in(sample) and @way != :sigwait }
  claim every thread in result.culprits { not thread.blocked.has(@signal) }

  culprits = forecast.diverters(sample, @signal, @way.outcome)
  outcomes = forecast.of(sample, @signal).outcomes
  is_unread = sample.descriptors is none
  prove outcomes.has(:read) == forecast.is_read(sample, @signal)
  prove outcomes.has(:accepted) == may_be_awaited(sample, @signal)
  prove outcomes.has(:waits) == may_be_left_waiting(sample, @signal)
  prove outcomes.has(@way.outcome) == @can_work_in(sample)
  prove culprits == sample.threads.filter(thread => @blames(sample, thread))
  prove culprits.is_empty() == not any thread in sample.threads { @blames(sample, thread) }

  // Descriptors that couldn't be read may include the one that's expected.
  may_work = outcomes.has(@way.outcome) or (is_unread and @way == :descriptor)
  is_wrong = not culprits.is_empty()
    or (outcomes.has(:read) and @way != :descriptor)
    or not (may_work or outcomes.has(:waits))
  standing: Standing = if is_wrong {
    :wrong
  } else if is_unread or outcomes.has(:accepted) {
    :unknown
  } else if outcomes.has(:waits) {
    :waiting
  } else {
    :good
  }

  Assessment { standing, culprits }
}

// The claims' terms follow. They use none of the code above, and none of the forecast's.

// If this thread takes the signal, and isn't waiting for it, the outcome is the expected one.
pub spec fn Expectation.is_met_by(self, sample: Sample, thread: Thread) -> Bool {
  does_harm = forecast.has_default(thread, @signal)
    and not forecast.is_shielded(sample, @signal)
    and signals.default_action(@signal) != :discard
  match @way {
    :handler => thread.caught.has(@signal)
    :ignored => not thread.caught.has(@signal) and not does_harm
    :descriptor | :sigwait => false
  }
}

pub spec fn Expectation.blames(self, sample: Sample, thread: Thread) -> Bool {
  thread.state != :in_sigwait
    and forecast.is_open_to(thread, @signal)
    and not @is_met_by(sample, thread)
}

pub spec fn Expectation.can_work_in(self, sample: Sample) -> Bool {
  match @way {
    :handler | :ignored => any thread in sample.threads {
      forecast.is_open_to(thread, @signal) and @is_met_by(sample, thread)
    }
    :descriptor => forecast.is_read(sample, @signal)
    :sigwait => may_be_awaited(sample, @signal)
  }
}

pub spec fn may_be_awaited(sample: Sample, signal: Signal) -> Bool {
  any thread in sample.threads {
    not thread.blocked.has(signal) and forecast.may_wait_for(thread, signal)
  }
}

// SIGKILL ends any pause, and SIGCONT ends one by job control.
pub spec fn sleeps_through(thread: Thread, signal: Signal) -> Bool {
  (thread.state == :held and signal != 9) or (thread.state == :stopped and signal is not 9 | 18)
}

// No thread will take the signal yet, and any descriptor for it may have a reader that's paused.
pub spec fn may_be_left_waiting(sample: Sample, signal: Signal) -> Bool {
  (every thread in sample.threads {
    if forecast.is_open_to(thread, signal) { sleeps_through(thread, signal) }
  })
    and (if forecast.is_read(sample, signal) {
      any thread in sample.threads { sleeps_through(thread, signal) }
    })
}

pub spec fn Expectation.standing_in(self, sample: Sample) -> Standing {
  opaque

  if any thread in sample.threads { @blames(sample, thread) } { return :wrong }
  if forecast.is_read(sample, @signal) and @way != :descriptor { return :wrong }
  if sample.descriptors is none and @way == :descriptor { return :unknown }
  if not @can_work_in(sample) and not may_be_left_waiting(sample, @signal) { return :wrong }
  if sample.descriptors is none or may_be_awaited(sample, @signal) { return :unknown }
  if may_be_left_waiting(sample, @signal) { :waiting } else { :good }
}

// In a sample that's good or waiting, no thread lets the signal do harm or takes it from its
// descriptor. SIGKILL and SIGSTOP are left out, as Linux lets no program set anything up for them.
pub proof fn good_or_waiting_is_safe(expected: Expectation, sample: Sample) {
  claim if expected.standing_in(sample) is :good | :waiting and expected.signal is not 9 | 19 {
    every thread in sample.threads { not forecast.puts_at_risk(sample, thread, expected.signal) }
  }
}
