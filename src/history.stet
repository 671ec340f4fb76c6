// All that has been seen of a process, and the timelines and windows that follow from it.
import ./coverage { Coverage }
import ./forecast { Forecast, Risk }
import ./periods { Pass, Period, Run, Tracker }
import ./sample { Descriptor, Sample, Thread }
import ./signals { Signal, SignalSet }

part proofs/history

pub data ThreadName { id: Int, name: Text }

// A thread that played a part in a period, and the first and last samples in which it did.
pub data Sighting { thread: ThreadName, first: Pass, last: Pass }

// A period in which a signal's forecast stayed the same, with the threads that could take it.
pub data Span { forecast: Forecast, period: Period, takers: List<Sighting> }

// A period in which a signal was at risk, with the threads to blame.
pub data Window { risk: Risk, period: Period, culprits: List<Sighting> }

pub data ThreadSignal { thread: ThreadName, signal: Signal }

pub type History {
  pub readonly coverage: Coverage = Coverage.new(),
  pub readonly descriptors: Tracker<Descriptor> = Tracker.new(),
  process_pending: Tracker<Signal> = Tracker.new(),
  thread_pending: Tracker<ThreadSignal> = Tracker.new(),
  // Threads are stored once, and only matched with each signal's periods when those are asked for.
  threads: Tracker<Thread> = Tracker.new(),
  // Signals with the same forecast share a run, since programs often block them all at once.
  forecasts: Tracker<(SignalSet, Forecast)> = Tracker.new(),
  pub readonly followed: SignalSet,
  // For proofs alone: every sample, and when it was taken.
  pub readonly samples: ProofOnly<List<Sample>> = proof_only([]),
  pub readonly passes: ProofOnly<List<Pass>> = proof_only([]),
}
  claim @coverage.samples == @samples.size and @passes.size == @samples.size
  claim @descriptors.passes == @passes
    and @process_pending.passes == @passes
    and @thread_pending.passes == @passes
    and @threads.passes == @passes
    and @forecasts.passes == @passes
  claim every number, sample in @samples { @threads.seen[number] == sample.threads }
  claim every number, sample in @samples {
    every signal: Signal {
      @process_pending.seen[number].has(signal) == sample.process_pending.has(signal)
    }
  }
  claim every number, sample in @samples {
    every item: ThreadSignal {
      @thread_pending.seen[number].has(item) == is_pending_in(sample, item)
    }
  }
  claim every number, sample in @samples {
    are_forecasts(@forecasts.seen[number], sample, @followed)
  }

// Each followed signal is in one group, which has its forecast.
spec fn are_forecasts(
  groups: [(SignalSet, Forecast)],
  sample: Sample,
  followed: SignalSet,
) -> Bool {
  (every signal: Signal {
    followed.has(signal) == any group in groups { group.0.has(signal) }
  })
    and (every group in groups {
      every signal: Signal {
        if group.0.has(signal) { group.1.describes(sample, signal) }
      }
    })
    and every a in groups {
      every b in groups {
        every signal: Signal {
          if a.0.has(signal) and b.0.has(signal) { a == b }
        }
      }
    }
}

pub spec fn ThreadName.names(self, thread: Thread) -> Bool {
  @id == thread.id and @name == thread.name
}

pub spec fn is_pending_in(sample: Sample, item: ThreadSignal) -> Bool {
  any thread in sample.threads {
    item.thread.names(thread) and thread.pending.has(item.signal)
  }
}

pub fn History.new(followed: SignalSet) -> History {
  claim result.followed == followed and result.samples.is_empty()

  History { followed }
}

fn name_of(thread: Thread) -> ThreadName { ThreadName { id: thread.id, name: thread.name } }

pub fn History.add(edit self, sample: Sample, start: Duration, end: Duration) {
  claim @samples == old @samples + [sample] and @followed == old @followed
  claim @passes == old @passes + [Pass { number: old @coverage.samples, start, end }]

  pass = Pass { number: @coverage.samples, start, end }
  @samples = proof_only(@samples + [sample])
  @passes = proof_only(@passes + [pass])
  @coverage.add(sample, pass)
  @threads.observe(sample.threads, pass)
  @descriptors.observe(sample.descriptors else [], pass)
  @process_pending.observe(sample.process_pending.list(), pass)
  @thread_pending.observe(thread_signals(sample), pass)
  @forecasts.observe(@followed.grouped(signal => forecast.of(sample, signal)), pass)
}

fn thread_signals(sample: Sample) -> List<ThreadSignal> {
  claim every item: ThreadSignal { result.has(item) == is_pending_in(sample, item) }

  sample.threads.flat_map(pending_for)
}

fn pending_for(thread: Thread) -> List<ThreadSignal> {
  claim every item: ThreadSignal {
    result.has(item) == (item.thread.names(thread) and thread.pending.has(item.signal))
  }

  thread.pending.list().map(signal => ThreadSignal { thread: name_of(thread), signal })
}

pub fn History.pending_for_process(self) -> List<Run<Signal>> {
  // A signal is listed for just those samples in which it was pending for the whole process.
  claim every number, sample in @samples {
    every signal: Signal {
      periods.shows(result, signal, number) == sample.process_pending.has(signal)
    }
  }

  claim every run in result { run.period.fits(@passes) }

  @process_pending.runs()
}

pub fn History.pending_for_threads(self) -> List<Run<ThreadSignal>> {
  // A signal is listed for a thread in just those samples in which it was pending for that thread.
  claim every number, sample in @samples {
    every item: ThreadSignal {
      periods.shows(result, item, number) == is_pending_in(sample, item)
    }
  }

  claim every run in result { run.period.fits(@passes) }

  @thread_pending.runs()
}

// The signals that the process ever had a handler or a descriptor for.
pub fn History.prepared_for(self) -> SignalSet {
  var found = SignalSet {}
  for run in @threads.runs() { found = found.union(run.value.caught) }
  for run in @descriptors.runs() { found = found.union(run.value.signals) }
  found
}

// Returns nothing for a signal that wasn't followed.
pub fn History.forecasts_of(self, signal: Signal) -> List<Run<Forecast>> {
  // Each sample is in just one run, whose forecast is true of it.
  claim periods.are_unbroken(result) and periods.all_fit(result, @passes)
  claim periods.end_of(result) == if @followed.has(signal) { @samples.size } else { 0 }

  claim every run in result {
    every number, sample in @samples {
      if run.period.covers(number) { run.value.describes(sample, signal) }
    }
  }

  var runs = List<Run<Forecast>>()
  all_runs = @forecasts.runs()
  proof groups_follow_in_turn(self, all_runs, signal)
  for at, run in all_runs {
    invariant periods.are_unbroken(runs) and periods.all_fit(runs, @passes)
    invariant if not @followed.has(signal) { runs.is_empty() }
    invariant every i, other in all_runs {
      if other.value.0.has(signal) {
        if i < at {
          other.period.last.number < periods.end_of(runs)
        } else {
          other.period.first.number >= periods.end_of(runs)
        }
      }
    }

    invariant every done in runs {
      every number, sample in @samples {
        if done.period.covers(number) { done.value.describes(sample, signal) }
      }
    }

    (group, shared_forecast) = run.value
    if not group.has(signal) { continue }

    // The sample after the runs so far is in some run, which can't be an earlier or a later one.
    spec next = periods.end_of(runs)
    prove next <= run.period.first.number < @samples.size
    prove any other in all_runs { other.value.0.has(signal) and other.period.covers(next) }
    prove run.period.first.number == next
    periods.add_run(edit runs, shared_forecast, run.period)
  }

  runs
}

pub fn History.timeline(self, signal: Signal) -> List<Span> {
  // Each sample is in a span, whose forecast is true of it.
  claim if @followed.has(signal) {
    every number in 0..@samples.size {
      any span in result { span.period.covers(number) }
    }
  }

  claim every span in result {
    span.period.fits(@passes) and every number, sample in @samples {
      if span.period.covers(number) { span.forecast.describes(sample, signal) }
    }
  }

  // A span lists just the threads that could take the signal.
  claim every span in result {
    @lists_all(span.takers, span.period, thread => forecast.is_open_to(thread, signal))
  }

  claim every span in result {
    every seen in span.takers {
      @bears_out(seen, span.period, thread => forecast.is_open_to(thread, signal))
    }
  }

  runs = @forecasts_of(signal)
  proof periods.leave_none_out(runs)
  takers = @sightings(runs, (thread, _) => forecast.can_take(thread, signal))
  List.filled_by(runs.size, at => Span {
    forecast: runs[at].value,
    period: runs[at].period,
    takers: takers[at],
  })
}

pub fn History.windows(self, signal: Signal) -> List<Window> {
  // Each sample that has a risk is in a window, and each sample in a window has that window's risk.
  claim every number, sample in @samples {
    if @followed.has(signal) and forecast.risk_in(sample, signal) != :safe {
      any window in result { window.period.covers(number) }
    }
  }

  claim every window in result {
    window.risk != :safe and window.period.fits(@passes) and every number, sample in @samples {
      if window.period.covers(number) { window.risk == forecast.risk_in(sample, signal) }
    }
  }

  // A window names all of the threads that gave it that risk, and no others.
  claim every window in result {
    @lists_all(
      window.culprits,
      window.period,
      thread => forecast.is_culprit(thread, signal, window.risk),
    )
  }

  claim every window in result {
    every seen in window.culprits {
      @bears_out(seen, window.period, thread => forecast.is_culprit(thread, signal, window.risk))
    }
  }

  // Whatever the other threads do, one that could let the signal kill or stop the process opens a
  // window. Unless it's in sigwait, that window says so and names it.
  claim every number, sample in @samples {
    every thread in sample.threads {
      if @followed.has(signal) and forecast.endangers(thread, signal) {
        any window in result {
          window.period.covers(number)
            and (thread.state == :in_sigwait
              or (window.risk == :harm
                and any seen in window.culprits { seen.includes(thread, number) }))
        }
      }
    }
  }

  // No thread is blamed for a signal that it blocked.
  claim every window in result {
    every seen in window.culprits {
      @bears_out(seen, window.period, thread => not thread.blocked.has(signal))
    }
  }

  runs = @risks(signal)
  culprits = @sightings(runs, (thread, risk) => forecast.is_to_blame(thread, signal, risk))
  List.filled_by(runs.size, at => Window {
    risk: runs[at].value,
    period: runs[at].period,
    culprits: culprits[at],
  })
}

// A window stays open while the risk lasts, even if the outcomes change.
fn History.risks(self, signal: Signal) -> List<Run<Risk>> {
  claim periods.are_in_order(result) and periods.all_fit(result, @passes)
  claim every run in result { run.value != :safe }
  claim every number, sample in @samples {
    every risk: Risk {
      periods.shows(result, risk, number)
        == (@followed.has(signal) and risk != :safe and risk == forecast.risk_in(sample, signal))
    }
  }

  var runs = List<Run<Risk>>()
  forecasts = @forecasts_of(signal)
  for at, run in forecasts {
    invariant periods.are_unbroken(runs) and periods.end_of(runs) == periods.end_of(forecasts[..at])
    invariant periods.all_fit(runs, @passes)
    invariant every number, sample in @samples {
      every risk: Risk {
        periods.shows(runs, risk, number)
          == (number < periods.end_of(runs) and risk == forecast.risk_in(sample, signal))
      }
    }

    periods.add_run(edit runs, run.value.risk, run.period)
  }

  runs.retain(run => run.value != :safe)
  runs
}

pub spec fn Sighting.includes(self, thread: Thread, number: Int) -> Bool {
  @thread.names(thread) and @first.number <= number <= @last.number
}

// Each thread that had a part in a sample of the period is listed, for a time that includes it.
pub spec fn History.lists_all(
  self,
  listed: [Sighting],
  period: Period,
  has_part: fn(Thread) -> Bool,
) -> Bool {
  every number, sample in @samples {
    every thread in sample.threads {
      if period.covers(number) and has_part(thread) {
        any seen in listed { seen.includes(thread, number) }
      }
    }
  }
}

// The thread's first and last samples are in the period, and it had a part in both.
pub spec fn History.bears_out(
  self,
  seen: Sighting,
  period: Period,
  has_part: fn(Thread) -> Bool,
) -> Bool {
  period.first.number <= seen.first.number <= seen.last.number <= period.last.number
    and @had_part(seen.thread, seen.first, has_part)
    and @had_part(seen.thread, seen.last, has_part)
}

pub spec fn History.had_part(
  self,
  name: ThreadName,
  pass: Pass,
  has_part: fn(Thread) -> Bool,
) -> Bool {
  pass.is_in(@passes)
    and any thread in @samples[pass.number].threads { name.names(thread) and has_part(thread) }
}

// For each of these runs, finds the threads that had a part in it. They're listed in the order that
// they took it up, and then by ID.
fn History.sightings<T>(
  self,
  runs: [Run<T>],
  has_part: fn(Thread, T) -> Bool,
) -> List<List<Sighting>> {
  proved require periods.are_in_order(runs) and periods.all_fit(runs, @passes)
  claim result.size == runs.size
  claim every at, run in runs {
    @lists_all(result[at], run.period, thread => has_part(thread, run.value))
  }

  claim every at, run in runs {
    every seen in result[at] {
      @bears_out(seen, run.period, thread => has_part(thread, run.value))
    }
  }

  var found = List.filled(runs.size, Map<ThreadName, Sighting>())
  stints = @threads.runs()
  for done, stint in stints {
    invariant found.size == runs.size
    invariant every i, run in runs {
      every name, seen in found[i] {
        seen.thread == name and @bears_out(seen, run.period, thread => has_part(thread, run.value))
      }
    }

    invariant every i, run in runs {
      every other in stints[..done] {
        if has_part(other.value, run.value) { is_noted(found[i], other, run.period) }
      }
    }

    from = runs.partition_point(run => run.period.last.number < stint.period.first.number)
    for at in from..runs.size {
      invariant found.size == runs.size
      invariant every i, run in runs {
        every name, seen in found[i] {
          seen.thread == name
            and @bears_out(seen, run.period, thread => has_part(thread, run.value))
        }
      }

      invariant every i, run in runs {
        every other in stints[..done] {
          if has_part(other.value, run.value) { is_noted(found[i], other, run.period) }
        }
      }

      invariant every i in 0..at {
        if has_part(stint.value, runs[i].value) { is_noted(found[i], stint, runs[i].period) }
      }

      period = runs[at].period
      if period.first.number > stint.period.last.number { break }
      if has_part(stint.value, runs[at].value) { note(edit found[at], stint, period) }
    }
  }

  prove every i, run in runs {
    every number, sample in @samples {
      every thread in sample.threads {
        if run.period.covers(number) and has_part(thread, run.value) {
          found[i].get(ThreadName { id: thread.id, name: thread.name }) is some(seen)
            and seen.includes(thread, number)
        }
      }
    }
  } by {
    prove periods.shows(stints, thread, number)
  }

  found.map(in_order)
}

fn in_order(found: Map<ThreadName, Sighting>) -> List<Sighting> {
  claim every _, seen in found { result.has(seen) }
  claim every seen in result {
    any _, other in found { other == seen }
  }

  found.values().sorted_by(seen => (seen.first.number, seen.thread.id))
}

spec fn is_noted(found: Map<ThreadName, Sighting>, stint: Run<Thread>, period: Period) -> Bool {
  first = max(period.first.number, stint.period.first.number)
  last = min(period.last.number, stint.period.last.number)
  first > last
    or (found.get(ThreadName { id: stint.value.id, name: stint.value.name }) is some(seen)
      and seen.first.number <= first
      and last <= seen.last.number)
}

// Widens a thread's sighting to take in the part of this stint that's in the period.
fn note(edit found: Map<ThreadName, Sighting>, stint: Run<Thread>, period: Period) {
  thread = name_of(stint.value)
  first = later(period.first, stint.period.first)
  last = earlier(period.last, stint.period.last)
  edit seen = found.get_or_insert(thread, Sighting { thread, first, last })
  seen.first = earlier(seen.first, first)
  seen.last = later(seen.last, last)
}

fn earlier(a: Pass, b: Pass) -> Pass {
  if a.number <= b.number { a } else { b }
}

fn later(a: Pass, b: Pass) -> Pass {
  if a.number >= b.number { a } else { b }
}
