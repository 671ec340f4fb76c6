// Matches the threads that were seen with a signal's periods.
part of history

pub spec fn Sighting.includes(self, thread: Thread, number: Int) -> Bool {
  @thread.names(thread) and @first.number <= number <= @last.number
}

// Each thread that had a part in a sample of the period is listed, for a time that includes it.
pub spec fn History.lists_all(
  self,
  listed: [Sighting],
  period: Period,
  has_part: fn(Thread) -> Bool,
) -> Bool {
  every number, sample in @samples {
    every thread in sample.threads {
      if period.covers(number) and has_part(thread) {
        any seen in listed { seen.includes(thread, number) }
      }
    }
  }
}

// The thread's first and last samples are in the period. It had a part in both, and in all those
// between them if it's called steady.
pub spec fn History.bears_out(
  self,
  seen: Sighting,
  period: Period,
  has_part: fn(Thread) -> Bool,
) -> Bool {
  first = seen.first.number
  last = seen.last.number
  period.first.number <= first <= last <= period.last.number
    and seen.first.is_in(@passes)
    and seen.last.is_in(@passes)
    and every number, sample in @samples {
      if number == first or number == last or (seen.is_steady and first < number < last) {
        any thread in sample.threads { seen.thread.names(thread) and has_part(thread) }
      }
    }
}

// For each of these runs, finds the threads that had a part in it. They're listed in the order that
// they took it up, and then by ID.
fn History.sightings<T>(
  self,
  runs: [Run<T>],
  has_part: fn(Thread) -> Bool,
) -> List<List<Sighting>> {
  proved require periods.are_in_order(runs) and periods.all_fit(runs, @passes)
  claim result.size == runs.size
  claim every at, run in runs { @lists_all(result[at], run.period, has_part) }

  claim every at, run in runs {
    every seen in result[at] { @bears_out(seen, run.period, has_part) }
  }

  var found = List.filled(runs.size, Map<ThreadName, Sighting>())
  stints = @threads.runs()
  for done, stint in stints {
    invariant @has_found(found, runs, stints[..done], has_part)

    if not has_part(stint.value) { continue }

    from = runs.partition_point(run => run.period.last.number < stint.period.first.number)
    for at in from..runs.size {
      invariant @has_found(found, runs, stints[..done], has_part)
      invariant every i in 0..at { is_noted(found[i], stint, runs[i].period) }

      period = runs[at].period
      if period.first.number > stint.period.last.number { break }
      note(edit found[at], stint, period)
    }
  }

  prove every i, run in runs {
    every number, sample in @samples {
      every thread in sample.threads {
        if run.period.covers(number) and has_part(thread) {
          found[i].get(ThreadName { id: thread.id, name: thread.name }) is some(seen)
            and seen.includes(thread, number)
        }
      }
    }
  } by {
    prove periods.shows(stints, thread, number)
  }

  found.map(in_order)
}

fn in_order(found: Map<ThreadName, Sighting>) -> List<Sighting> {
  claim every _, seen in found { result.has(seen) }
  claim every seen in result {
    any _, other in found { other == seen }
  }

  found.values().sorted_by(seen => (seen.first.number, seen.thread.id))
}

// Widens a thread's sighting to take in the part of this stint that's in the period.
fn note(edit found: Map<ThreadName, Sighting>, stint: Run<Thread>, period: Period) {
  thread = name_of(stint.value)
  first = later(period.first, stint.period.first)
  last = earlier(period.last, stint.period.last)
  edit seen = found.get_or_insert(thread, Sighting { thread, first, last })
  if first.number > seen.last.number + 1 or last.number < seen.first.number - 1 {
    seen.is_steady = false
  }

  seen.first = earlier(seen.first, first)
  seen.last = later(seen.last, last)
}

fn earlier(a: Pass, b: Pass) -> Pass {
  if a.number <= b.number { a } else { b }
}

fn later(a: Pass, b: Pass) -> Pass {
  if a.number >= b.number { a } else { b }
}
