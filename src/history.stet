// All that has been seen of a process, and the timelines and windows that follow from it.
import ./coverage { Coverage }
import ./expectation { Expectation }
import ./forecast { Forecast, Risk }
import ./periods { Pass, Period, Run, Tracker }
import ./sample { Descriptor, Sample, Thread }
import ./signals { Signal, SignalSet }
import ./trial { Trial }

part sightings, proofs/history

pub data ThreadName { id: Int, name: Text }

// A thread that played a part in a period, and the first and last samples in which it did.
pub data Sighting {
  thread: ThreadName,
  first: Pass,
  last: Pass,
  is_steady: Bool = true,  // whether it also did in every sample between those
}

// A period in which a signal's forecast stayed the same, with the threads that could take it.
pub data Span { forecast: Forecast, period: Period, takers: List<Sighting> }

// A period in which a signal was at risk, with the threads to blame.
pub data Window { risk: Risk, period: Period, culprits: List<Sighting> }

pub data ThreadSignal { thread: ThreadName, signal: Signal }

pub type History {
  pub readonly coverage: Coverage = Coverage.new(),
  pub readonly descriptors: Tracker<Descriptor> = Tracker.new(),
  process_pending: Tracker<Signal> = Tracker.new(),
  thread_pending: Tracker<ThreadSignal> = Tracker.new(),
  // Threads are stored once, and only matched with each signal's periods when those are asked for.
  threads: Tracker<Thread> = Tracker.new(),
  // Signals with the same forecast share a run, since programs often block them all at once.
  forecasts: Tracker<(SignalSet, Forecast)> = Tracker.new(),
  pub readonly followed: SignalSet,
  pub readonly trials: List<Trial>,  // one for each expectation
  // For proofs alone: every sample, and when it was taken.
  pub readonly samples: ProofOnly<List<Sample>> = proof_only([]),
  pub readonly passes: ProofOnly<List<Pass>> = proof_only([]),
}
  claim @coverage.samples == @samples.size and @passes.size == @samples.size
  claim @coverage.sums_up(@samples, @passes)
  // The trackers have been shown just what the samples had.
  claim @descriptors.passes == @passes
    and @process_pending.passes == @passes
    and @thread_pending.passes == @passes
    and @threads.passes == @passes
    and @forecasts.passes == @passes
  claim every number, sample in @samples { @threads.seen[number] == sample.threads }
  claim every number, sample in @samples {
    @descriptors.seen[number] == (sample.descriptors else [])
  }
  claim every number, sample in @samples {
    every signal: Signal {
      @process_pending.seen[number].has(signal) == sample.process_pending.has(signal)
    }
  }
  claim every number, sample in @samples {
    every item: ThreadSignal {
      @thread_pending.seen[number].has(item) == is_pending_in(sample, item)
    }
  }
  claim every number, sample in @samples {
    are_forecasts(@forecasts.seen[number], sample, @followed)
  }
  claim every trial in @trials { trial.samples == @samples and trial.passes == @passes }

pub spec fn ThreadName.names(self, thread: Thread) -> Bool {
  @id == thread.id and @name == thread.name
}

pub spec fn is_pending_in(sample: Sample, item: ThreadSignal) -> Bool {
  any thread in sample.threads {
    item.thread.names(thread) and thread.pending.has(item.signal)
  }
}

pub fn History.new(followed: SignalSet, expected: [Expectation] = []) -> History {
  claim result.followed == followed and result.samples.is_empty()
  claim result.expectations() == expected

  History { followed, trials: expected.map(Trial.new) }
}

pub spec fn History.expectations(self) -> [Expectation] { @trials.map(trial => trial.expectation) }

pub fn History.has_trial(self, signal: Signal) -> Bool {
  claim result == any expected in @expectations() { expected.signal == signal }

  @trials.any(trial => trial.expectation.signal == signal)
}

pub fn name_of(thread: Thread) -> ThreadName { ThreadName { id: thread.id, name: thread.name } }

pub fn History.add(edit self, sample: Sample, start: Duration, end: Duration) {
  claim @samples == old @samples + [sample] and @followed == old @followed
  claim @passes == old @passes + [Pass { number: old @coverage.samples, start, end }]
  claim @expectations() == (old self).expectations()

  pass = Pass { number: @coverage.samples, start, end }
  @samples = proof_only(@samples + [sample])
  @passes = proof_only(@passes + [pass])
  @coverage.add(sample, pass)
  @threads.observe(sample.threads, pass)
  @descriptors.observe(sample.descriptors else [], pass)
  @process_pending.observe(sample.process_pending.list(), pass)
  @thread_pending.observe(thread_signals(sample), pass)
  @forecasts.observe(forecasts_in(sample, @followed), pass)
  for edit trial in @trials { trial.add(sample, pass) }
}

fn forecasts_in(sample: Sample, followed: SignalSet) -> List<(SignalSet, Forecast)> {
  claim are_forecasts(result, sample, followed)

  followed.grouped(signal => forecast.of(sample, signal))
}

fn thread_signals(sample: Sample) -> List<ThreadSignal> {
  claim every item: ThreadSignal { result.has(item) == is_pending_in(sample, item) }

  sample.threads.flat_map(pending_for)
}

fn pending_for(thread: Thread) -> List<ThreadSignal> {
  claim every item: ThreadSignal {
    result.has(item) == (item.thread.names(thread) and thread.pending.has(item.signal))
  }

  thread.pending.list().map(signal => ThreadSignal { thread: name_of(thread), signal })
}

pub fn History.pending_for_process(self) -> List<Run<Signal>> {
  // A signal is listed for just those samples in which it was pending for the whole process.
  claim every number, sample in @samples {
    every signal: Signal {
      periods.shows(result, signal, number) == sample.process_pending.has(signal)
    }
  }

  claim every run in result { run.period.fits(@passes) }

  @process_pending.runs()
}

pub fn History.pending_for_threads(self) -> List<Run<ThreadSignal>> {
  // A signal is listed for a thread in just those samples in which it was pending for that thread.
  claim every number, sample in @samples {
    every item: ThreadSignal {
      periods.shows(result, item, number) == is_pending_in(sample, item)
    }
  }

  claim every run in result { run.period.fits(@passes) }

  @thread_pending.runs()
}

pub spec fn is_expected(sample: Sample, signal: Signal) -> Bool {
  forecast.is_read(sample, signal) or any thread in sample.threads { thread.caught.has(signal) }
}

// The signals that the process ever had a handler or a descriptor for.
pub fn History.prepared_for(self) -> SignalSet {
  claim every signal: Signal {
    every sample in @samples {
      if is_expected(sample, signal) { result.has(signal) }
    }
  }

  stints = @threads.runs()
  descriptors = @descriptors.runs()
  var found = SignalSet {}
  for run in stints { found = found.union(run.value.caught) }
  for run in descriptors { found = found.union(run.value.signals) }
  prove every signal: Signal {
    every run in stints {
      if run.value.caught.has(signal) { found.has(signal) }
    }
  }

  prove every signal: Signal {
    every run in descriptors {
      if run.value.signals.has(signal) { found.has(signal) }
    }
  }

  found
}

// Whether a thread was ever seen in sigwait, other than one like the C library's timer thread.
pub fn History.saw_waiter(self) -> Bool {
  claim result == @had_waiter()

  stints = @threads.runs()
  prove every run in stints { @samples[run.period.first.number].threads.has(run.value) }
  stints.any(run => is_waiter(run.value))
}

fn is_waiter(thread: Thread) -> Bool {
  claim result == may_await_request(thread)

  thread.state == :in_sigwait and thread.blocked.union(signals.reserved) != SignalSet.full()
}

// Some thread was in sigwait, and may have been waiting for a signal that a program can wait for.
// That's any but SIGKILL, SIGSTOP and the C library's own two.
pub spec fn History.had_waiter(self) -> Bool {
  any sample in @samples {
    any thread in sample.threads { may_await_request(thread) }
  }
}

pub spec fn may_await_request(thread: Thread) -> Bool {
  thread.state == :in_sigwait and any signal: Signal {
    signal is not 9 | 19 | 32 | 33 and not thread.blocked.has(signal)
  }
}

// Whether a thread was stopped in the last sample. A debugger's hold can hide a stop by job
// control.
pub fn History.ends_stopped(self) -> Bool {
  @threads.runs().any(run => run.period.next is none and run.value.state is :stopped | :held)
}

// The numbers of the samples that begin or end a period in which descriptors couldn't be read.
pub fn History.unread_edges(self) -> Set<Size> {
  unread = @forecasts.runs().filter(run => run.value.1.descriptor == :unknown)
  Set.of(unread.map(run => run.period.first.number) + unread.map(run => run.period.last.number))
}

// Returns nothing for a signal that wasn't followed.
pub fn History.forecasts_of(self, signal: Signal) -> List<Run<Forecast>> {
  // Each sample is in just one run, whose forecast is true of it.
  claim periods.are_unbroken(result) and periods.all_fit(result, @passes)
  claim periods.end_of(result) == if @followed.has(signal) { @samples.size } else { 0 }

  claim every run in result {
    every number, sample in @samples {
      if run.period.covers(number) { run.value.describes(sample, signal) }
    }
  }

  var runs = List<Run<Forecast>>()
  all_runs = @forecasts.runs()
  proof groups_follow_in_turn(self, all_runs, signal)
  for at, run in all_runs {
    invariant if not @followed.has(signal) { runs.is_empty() }
    invariant every i, other in all_runs {
      if other.value.0.has(signal) {
        if i < at {
          other.period.last.number < periods.end_of(runs)
        } else {
          other.period.first.number >= periods.end_of(runs)
        }
      }
    }

    invariant every done in runs {
      every number, sample in @samples {
        if done.period.covers(number) { done.value.describes(sample, signal) }
      }
    }

    (group, shared_forecast) = run.value
    if not group.has(signal) { continue }

    // The sample after the runs so far is in some run, which can't be an earlier or a later one.
    spec next = periods.end_of(runs)
    prove any other in all_runs { other.value.0.has(signal) and other.period.covers(next) }

    // So it's the first sample of this one.
    prove run.period.first.number == next
    periods.add_run(edit runs, shared_forecast, run.period, @passes)
  }

  runs
}

pub fn History.timeline(self, signal: Signal) -> List<Span> {
  // Each sample is in a span, whose forecast is true of it.
  claim if @followed.has(signal) {
    every number in 0..@samples.size {
      any span in result { span.period.covers(number) }
    }
  }

  claim every span in result {
    span.period.fits(@passes) and every number, sample in @samples {
      if span.period.covers(number) { span.forecast.describes(sample, signal) }
    }
  }

  // A span lists just the threads that could take the signal.
  claim every span in result {
    @lists_all(span.takers, span.period, thread => forecast.is_open_to(thread, signal))
  }

  claim every span in result {
    every seen in span.takers {
      @bears_out(seen, span.period, thread => forecast.is_open_to(thread, signal))
    }
  }

  runs = @forecasts_of(signal)
  proof periods.leave_none_out(runs)
  takers = @sightings(runs, thread => forecast.can_take(thread, signal))
  List.filled_by(runs.size, at => Span {
    forecast: runs[at].value,
    period: runs[at].period,
    takers: takers[at],
  })
}

// Each of its samples has its risk. It names all of the threads that gave it that risk, and no
// others.
pub spec fn History.is_true(self, window: Window, signal: Signal) -> Bool {
  window.period.fits(@passes)
    and (every number, sample in @samples {
      if window.period.covers(number) { forecast.has_risk(sample, signal, window.risk) }
    })
    and @lists_all(
      window.culprits,
      window.period,
      thread => forecast.is_culprit(thread, signal, window.risk),
    )
    and every seen in window.culprits {
      @bears_out(seen, window.period, thread => forecast.is_culprit(thread, signal, window.risk))
    }
}

// The windows are in the order that they opened. One of `unclear` can overlap one of another risk.
pub fn History.windows(self, signal: Signal) -> List<Window> {
  // Each risk that a sample has is in a window.
  claim every number, sample in @samples {
    every risk: Risk {
      if @followed.has(signal) and forecast.has_risk(sample, signal, risk) {
        any window in result { window.risk == risk and window.period.covers(number) }
      }
    }
  }

  claim every window in result { @is_true(window, signal) }

  // Whatever the other threads do, one that could let the signal kill or stop the process is named
  // in a window that says so.
  claim every number, sample in @samples {
    every thread in sample.threads {
      if @followed.has(signal) and forecast.endangers(sample, thread, signal) {
        any window in result {
          window.period.covers(number)
            and (window.risk == :harm or (window.risk == :unclear and thread.state == :in_sigwait))
            and any seen in window.culprits { seen.includes(thread, number) }
        }
      }
    }
  }

  // No thread is blamed for a signal that it blocked.
  claim every window in result {
    every seen in window.culprits {
      @bears_out(seen, window.period, thread => not thread.blocked.has(signal))
    }
  }

  windows = Risk.all.flat_map(risk => @windows_of(signal, risk))
  windows.sorted_by(window => window.period.first.number)
}

fn History.windows_of(self, signal: Signal, risk: Risk) -> List<Window> {
  claim every number, sample in @samples {
    if @followed.has(signal) and forecast.has_risk(sample, signal, risk) {
      any window in result { window.period.covers(number) }
    }
  }

  claim every window in result { window.risk == risk and @is_true(window, signal) }

  runs = @runs_at_risk(signal, risk)
  culprits = @sightings(runs, thread => forecast.is_to_blame(thread, signal, risk))
  List.filled_by(runs.size, at => Window { risk, period: runs[at].period, culprits: culprits[at] })
}

// A window stays open while the risk lasts, even if the outcomes change.
fn History.runs_at_risk(self, signal: Signal, risk: Risk) -> List<Run<Bool>> {
  claim periods.are_in_order(result) and periods.all_fit(result, @passes)
  claim every run in result { run.value }
  claim every number, sample in @samples {
    periods.shows(result, true, number)
      == (@followed.has(signal) and forecast.has_risk(sample, signal, risk))
  }

  var runs = List<Run<Bool>>()
  forecasts = @forecasts_of(signal)
  for at, run in forecasts {
    invariant periods.are_unbroken(runs) and periods.end_of(runs) == periods.end_of(forecasts[..at])
    invariant every number, sample in @samples {
      periods.shows(runs, true, number)
        == (number < periods.end_of(runs) and forecast.has_risk(sample, signal, risk))
    }

    periods.add_run(edit runs, run.value.risks.has(risk), run.period, @passes)
  }

  runs.retain(run => run.value)
  runs
}
