// Turns a series of samples into the periods in which each thing was seen. Only changes take up
// memory, so a quiet process can be watched for days.

// When a sample was taken, counting from the start of the watch.
pub data Pass { number: Size, start: Duration, end: Duration }

// An unbroken series of samples, with those on either side of it. Whatever was seen in it began
// between `previous.start` and `first.end`, and ended between `last.start` and `next.end`.
pub data Period { previous: Pass?, first: Pass, last: Pass, next: Pass? = none }

pub fn Period.sample_count(self) -> Int { @last.number - @first.number + 1 }

pub data Run<T> { value: T, period: Period }

// Adds a run that directly follows the others, or lengthens the last if it has the same value.
pub fn add_run<T: Equal>(
  edit runs: List<Run<T>>,
  take value: T,
  period: Period,
  passes: ProofOnly<List<Pass>>,
) {
  proved require are_unbroken(runs) and period.first.number == end_of(runs)
  proved require all_fit(runs, passes) and period.fits(passes)
  claim all_fit(runs, passes)
  claim are_unbroken(runs) and end_of(runs) == period.last.number + 1
  claim every other: T {
    every number: Int {
      shows(runs, other, number)
        == (shows(old runs, other, number) or (other == old value and period.covers(number)))
    }
  }

  if edit runs.last() is some(open) and open.value == value {
    open.period = Period { ..open.period, last: period.last, next: period.next }
  } else {
    runs.push(Run { value, period })
  }
}

pub spec fn Period.covers(self, number: Int) -> Bool { @first.number <= number <= @last.number }

pub spec fn Pass.is_in(self, passes: [Pass]) -> Bool { passes.get(@number) == self }

// The period has the true times of its ends, and of the samples on either side of it.
pub spec fn Period.fits(self, passes: [Pass]) -> Bool {
  @first.number <= @last.number
    and @first.is_in(passes)
    and @last.is_in(passes)
    and @previous == passes.get(@first.number - 1)
    and @next == passes.get(@last.number + 1)
}

pub spec fn all_fit<T>(runs: [Run<T>], passes: [Pass]) -> Bool {
  every run in runs { run.period.fits(passes) }
}

// Each run ends before the next begins.
pub spec fn are_in_order<T>(runs: [Run<T>]) -> Bool {
  (every run in runs { run.period.first.number <= run.period.last.number })
    and every j in 0..runs.size {
      every i in 0..j { runs[i].period.last.number < runs[j].period.first.number }
    }
}

// The runs begin with the first sample, and skip none.
pub spec fn are_unbroken<T>(runs: [Run<T>]) -> Bool {
  are_in_order(runs) and every i, run in runs {
    run.period.first.number == if i == 0 { 0 } else { runs[i - 1].period.last.number + 1 }
  }
}

// The number of the sample that comes after these runs.
pub spec fn end_of<T>(runs: [Run<T>]) -> Int {
  if runs.last() is some(run) { run.period.last.number + 1 } else { 0 }
}

pub proof fn leave_none_out<T>(runs: [Run<T>]) {
  require are_unbroken(runs)
  claim every number in 0..end_of(runs) {
    any run in runs { run.period.covers(number) }
  }

  if runs.size > 0 { leave_none_out(runs[..runs.size - 1]) }
}

// The value was seen in every sample of the period.
pub spec fn was_seen<T: Equal>(value: T, period: Period, seen: [List<T>]) -> Bool {
  every number, values in seen {
    if period.covers(number) { values.has(value) }
  }
}

// Some run has this value in this sample.
pub spec fn shows<T: Equal>(runs: [Run<T>], value: T, number: Int) -> Bool {
  any run in runs { run.value == value and run.period.covers(number) }
}

pub spec fn are_apart<T: Equal>(a: Run<T>, b: Run<T>) -> Bool {
  a.value != b.value
    or a.period.last.number < b.period.first.number
    or b.period.last.number < a.period.first.number
}

pub spec fn has_no_overlap<T: Equal>(runs: [Run<T>]) -> Bool {
  every j in 0..runs.size {
    every i in 0..j { are_apart(runs[i], runs[j]) }
  }
}

pub type Tracker<T: Key + Copy> {
  closed: List<Run<T>> = [],
  open: Map<T, Period> = Map(),
  latest: Pass? = none,
  // For proofs alone: each sample's time, and the values that it had.
  pub readonly passes: ProofOnly<List<Pass>> = proof_only([]),
  pub readonly seen: ProofOnly<List<List<T>>> = proof_only([]),
}
  claim @seen.size == @passes.size and @latest == @passes.last()
  claim every number, pass in @passes { pass.number == number }
  claim every run in @closed {
    run.period.fits(@passes)
      and run.period.next is not none
      and was_seen(run.value, run.period, @seen)
  }
  claim every value, period in @open {
    period.fits(@passes) and period.next is none and was_seen(value, period, @seen)
  }
  claim has_no_overlap(@closed)
  claim every run in @closed {
    if @open.get(run.value) is some(period) { run.period.last.number < period.first.number }
  }
  claim every number, values in @seen {
    every value in values {
      shows(@closed, value, number) or (@open.get(value) is some(period) and period.covers(number))
    }
  }

pub fn Tracker.new() -> Tracker<T> {
  claim result.passes.is_empty()

  Tracker {}
}

// Records the next sample, in which just these values were seen.
pub fn Tracker.observe(edit self, values: [T], pass: Pass) {
  from values
  proved require pass.number == @passes.size
  claim @passes == old @passes + [pass] and @seen == old @seen + [values]

  for at, value in values {
    invariant every key, period in @open {
      if values[..at].has(key) {
        period == Period {
          ..((old @open).get(key) else Period { previous: @latest, first: pass, last: pass }),
          last: pass,
        }
      } else {
        (old @open).get(key) == period
      }
    }

    invariant every key, _ in old @open { @open.has(key) }
    invariant every key in values[..at] { @open.has(key) }

    edit period = @open.get_or_insert(value, Period { previous: @latest, first: pass, last: pass })
    period.last = pass
  }

  for value, period in @open {
    invariant (old @closed).is_prefix_of(@closed)
    invariant every at in old @closed.size..@closed.size {
      not _rest.has(@closed[at].value)
        and @open.get(@closed[at].value) is some(ended)
        and ended.last != pass
        and @closed[at].period == Period { ..ended, next: pass }
    }

    invariant has_no_overlap(@closed)
    invariant every key, ended in @open {
      if not _rest.has(key) and ended.last != pass {
        @closed.has(Run { value: key, period: Period { ..ended, next: pass } })
      }
    }

    if period.last != pass {
      @closed.push(Run { value, period: Period { ..period, next: pass } })
    }
  }

  @open.retain((_, period) => period.last == pass)
  @latest = pass
  @passes = proof_only(@passes + [pass])
  @seen = proof_only(@seen + [values])
}

// The runs have all that was seen, just once, and nothing else. They're in the order that they
// began.
pub spec fn Tracker.has_runs(self, runs: [Run<T>]) -> Bool {
  all_fit(runs, @passes)
    and (every run in runs { was_seen(run.value, run.period, @seen) })
    and (every number, values in @seen {
      every value in values { shows(runs, value, number) }
    })
    and has_no_overlap(runs)
    and every j in 0..runs.size {
      every i in 0..j { runs[i].period.first.number <= runs[j].period.first.number }
    }
}

pub fn Tracker.runs(self) -> List<Run<T>> {
  claim @has_runs(result)

  var runs = @closed + @open.map((value, period) => Run { value, period })
  runs.sort_by_int(run => run.period.first.number)
  runs
}
