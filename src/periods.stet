// Turns a series of samples into the periods in which each thing was seen. Only changes take up
// memory, so a quiet process can be watched for days.

// When a sample was taken, counting from the start of the watch.
pub data Pass { number: Size, start: Duration, end: Duration }

// An unbroken series of samples, with those on either side of it. Whatever was seen in it began
// between `previous.start` and `first.end`, and ended between `last.start` and `next.end`.
pub data Period { previous: Pass?, first: Pass, last: Pass, next: Pass? = none }

pub fn Period.sample_count(self) -> Int { @last.number - @first.number + 1 }

pub data Run<T> { value: T, period: Period }

// Adds a run that directly follows the others, or lengthens the last if it has the same value.
pub fn add_run<T: Equal>(edit runs: List<Run<T>>, take value: T, period: Period) {
  if edit runs.last() is some(open) and open.value == value {
    open.period = Period { ..open.period, last: period.last, next: period.next }
  } else {
    runs.push(Run { value, period })
  }
}

pub type Tracker<T: Key + Copy> {
  closed: List<Run<T>> = [],
  open: Map<T, Period> = Map(),
  latest: Pass? = none,
}

pub fn Tracker.new() -> Tracker<T> { Tracker {} }

// Records the next sample, in which just these values were seen.
pub fn Tracker.observe(edit self, values: [T], pass: Pass) {
  from values

  for value in values {
    edit period = @open.get_or_insert(value, Period { previous: @latest, first: pass, last: pass })
    period.last = pass
  }

  for value, period in @open {
    if period.last != pass {
      @closed.push(Run { value, period: Period { ..period, next: pass } })
    }
  }

  @open.retain((_, period) => period.last == pass)
  @latest = pass
}

// Returns every run, in the order that they began.
pub fn Tracker.runs(self) -> List<Run<T>> {
  var runs = @closed + @open.map((value, period) => Run { value, period })
  runs.sort_by_int(run => run.period.first.number)
  runs
}
