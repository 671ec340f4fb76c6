import ./history { History }
import ./sample { Sample, Thread }
import ./signals { SignalSet }
import ./watch { Ending }

const hup = SignalSet.of([1])

// A story has a letter for each sample of a process that should handle SIGHUP: g if it's good, w if
// it waits, ? if it's unknown, and a digit if it's wrong, which is the ID of the thread to blame.
fn sample_of(letter: u8) -> Sample {
  main = Thread { id: 0, name: "main", caught: hup }
  match letter {
    'g' => Sample { threads: [main] }
    'w' => Sample { threads: [Thread { ..main, blocked: hup }] }
    '?' => Sample { threads: [main], descriptors: none }
    else => Sample { threads: [main, Thread { id: letter - '0', name: "lib" }] }
  }
}

// Sample n is taken from 10n + 1 ms to 10n + 3 ms, and the watch ends on the next 10 ms.
fn check(
  story: Str,
  grace: Duration? = none,
  may_wait: Duration = 1s,
  ending: Ending = :exited(0),
) -> Check {
  var history = History.new(hup, [Expectation { signal: 1, way: :handler, may_wait, grace }])
  for number, letter in story.bytes {
    history.add(sample_of(letter), 10ms * number + 1ms, 10ms * number + 3ms)
  }

  seen = Watch {
    process_id: 1,
    name: "main",
    age: 0s,
    history,
    ending,
    ended_at: 10ms * story.size,
  }

  of(seen.history.trials[0], seen)
}

data Line { remark: Remark, first: Int, last: Int, culprits: List<Int> = [] }

fn Check.lines(self) -> List<Line> {
  @stretches.map(stretch => Line {
    remark: stretch.remark,
    first: stretch.first.number,
    last: stretch.last.number,
    culprits: stretch.culprits.map(thread => thread.id),
  })
}

fn Check.remarks(self) -> List<Remark> { @stretches.map(stretch => stretch.remark) }

test "the start-up is excused whole or not at all" {
  expect check("1wg", grace: 21ms).lines() == [Line { remark: :start_up, first: 0, last: 1 }]
  expect check("1wg", grace: 21ms).grade == :passed

  late = check("1wg", each(none, 0s, 20999us), may_wait: 0s)
  expect late.grade == :failed and late.remarks() == [:went_wrong, :waited_too_long]
}

test "the exit is excused only if it's prompt, and its code is 0" {
  expect check("gw1", grace: 27ms).lines() == [Line { remark: :exit, first: 1, last: 2 }]
  expect check("gw1", grace: 27ms).grade == :passed
  expect check("gw1", grace: 26999us).remarks() == [:went_wrong]

  ending = each(Ending.exited(7), :killed(15), :process_ended, :time_up, :interrupted, :failed("x"))
  expect check("gw1", grace: 1h, ending: ending).grade == :failed
}

test "no grace excuses the middle, or a signal that never worked" {
  forever = Duration.from_ms(Int.max_value())
  expect check("1g21g1", forever).lines() == [
    Line { remark: :start_up, first: 0, last: 0 },
    Line { remark: :went_wrong, first: 2, last: 3, culprits: [1, 2] },
    Line { remark: :exit, first: 5, last: 5 },
  ]
  expect check("gwg", forever, may_wait: 1ms).grade == :failed

  never_ready = check("11", forever)
  expect never_ready.grade == :failed and not never_ready.was_ready
}

test "a wait runs from the start of its first sample to the end of its last" {
  expect check("gwwgwwg", may_wait: 12ms).grade == :passed
  expect check("gwwgwg", may_wait: 11999us).lines()
    == [Line { remark: :waited_too_long, first: 1, last: 2 }]
}

test "it can't tell if a sample was unknown, or none was good" {
  expect check(each("g?g", "?", "w", ""), grace: 1s).grade == :unclear
  expect check("1?1", grace: 1s).remarks() == [:start_up, :unclear, :exit]
}

test "a death by the signal fails the check, however good the samples were" {
  killed = check("gg", grace: 1s, ending: :killed(1))
  expect killed.grade == :failed and killed.has_killed and killed.stretches.is_empty()
}

// The model below follows the rules sample by sample, and uses none of the program's code.
type Letter = good | waiting | unknown | by_one | by_two
type Letters = List<Letter> where it.size <= 12
type Millis = Int where 0 <= it <= 60
type End = success | error | by_signal | by_other | time_up

fn model(story: Str, grace: Int?, may_wait: Int, end: End) -> (Grade, List<Line>) {
  ready = List.filled_by(story.size, n => Int(n)).filter(n => story[n] is 'g' | '?')
  var lines = List<Line>(), previous: u8 = ' '
  for n, letter in story.bytes {
    var kind: u8 = if letter.is_digit() { 'x' } else { letter }
    if grace is some(limit) and ready.first() is some(first) and ready.last() is some(last) {
      if n < first and 10 * first + 1 <= limit { kind = 's' }
      if n > last and end == :success and 10 * story.size - (10 * last + 3) <= limit { kind = 'e' }
    }

    remark: Remark? = match kind {
      's' => :start_up
      'e' => :exit
      'x' => :went_wrong
      'w' => :waited_too_long
      '?' => :unclear
      else => none
    }

    if remark is some(said) {
      if kind != previous { lines.push(Line { remark: said, first: n, last: n }) }
      edit line = lines[lines.size - 1]
      line.last = n
      if kind == 'x' { line.culprits.push_unique(letter - '0') }
      line.culprits.sort()
    }

    previous = kind
  }

  lines.retain(
    line => line.remark != :waited_too_long or 10 * (line.last - line.first) + 2 > may_wait
  )
  if end == :by_signal or lines.any(line => line.remark is :went_wrong | :waited_too_long) {
    return (:failed, lines)
  }

  (if story.has('?') or not story.has('g') { :unclear } else { :passed }, lines)
}

test "a check agrees with a plain model" (
  letters: Letters,
  grace: Millis?,
  may_wait: Millis,
  end: End,
) {
  var story = ""
  for letter in letters { story.push("gw?12"[Int(letter)]) }
  endings: List<Ending> = [:exited(0), :exited(1), :killed(1), :killed(15), :time_up]
  found = check(story, grace.map(ms => 1ms * ms), 1ms * may_wait, endings[Int(end)])
  expect (found.grade, found.lines()) == model(story, grace.map(ms => Int(ms)), may_wait, end)
  expect found.was_ready == (story.has('g') or story.has('?'))
  expect found.has_killed == (end == :by_signal)
}
