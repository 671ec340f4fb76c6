import ./expectation { Expectation }
import ./sample { Descriptor, Sample, Thread }

const hup = SignalSet.of([1])
const open = Thread { id: 100, name: "gateway" }
const blocking = Thread { ..open, blocked: hup }
const library = Thread { id: 101, name: "modbus" }
const reader: List<Descriptor> = [Descriptor { number: 3, signals: hup }]

// Sample n takes the first millisecond of the nth tenth of a second.
fn watch_of(samples: [Sample], followed: SignalSet = hup, expected: [Expectation] = []) -> Watch {
  var history = History.new(followed, expected)
  for number, sample in samples { history.add(sample, 100ms * number, 100ms * number + 1ms) }
  Watch {
    process_id: 100,
    name: "gateway",
    age: 2s,
    history,
    ending: :time_up,
    ended_at: 100ms * samples.size,
  }
}

test "a library's thread opens a window" {
  watch = watch_of([
    Sample { threads: [open] },
    Sample { threads: [blocking] },
    Sample { threads: [blocking], descriptors: reader },
    Sample { threads: [blocking, library], descriptors: reader },
    Sample { threads: [blocking, library], descriptors: reader },
    Sample { threads: [blocking], descriptors: reader },
  ])
  expect text(watch, hup) == """
    Process 100 (gateway) was watched for 0.600s, and left running.

    Dangerous windows
      SIGHUP can kill the process: 0.000s to 0.001s, 1 sample
        Open from the first sample, and closed in 0.000s to 0.101s.
        Thread 100 (gateway) leaves it unblocked, with no handler: 0.000s to 0.001s
      SIGHUP can kill the process: 0.300s to 0.401s, 2 samples
        Opened in 0.200s to 0.301s, and closed in 0.400s to 0.501s.
        Thread 101 (modbus) leaves it unblocked, with no handler: 0.300s to 0.401s

    Outcomes of SIGHUP
      0.000s to 0.001s  kills the process
        may go to thread 100 (gateway)
      0.100s to 0.101s  waits
      0.200s to 0.201s  is read from a descriptor [descriptor reliable]
      0.300s to 0.401s  kills the process, or is read from a descriptor [descriptor not reliable]
        may go to thread 101 (modbus)
      0.500s to 0.501s  is read from a descriptor [descriptor reliable]

    Signal descriptors
      0.200s to 0.501s  fd 3 reads SIGHUP

    Pending for the whole process
      None seen.

    Pending for one thread
      None seen.

    Sampling
      6 samples. Anything that came and went between samples was missed.
      Before the first: the process ran unseen for up to 2.001s.
      Between samples: the gaps averaged 101ms. The longest were:
        0.000s to 0.101s  101ms
        0.100s to 0.201s  101ms
        0.200s to 0.301s  101ms
        0.300s to 0.401s  101ms
        0.400s to 0.501s  101ms
      After the last: up to 100ms passed before the watch ended.

    """
}

test "a window names every thread, though a timeline doesn't" {
  report = text(
    watch_of([Sample { threads: List.filled_by(5, n => Thread { id: n, name: "pool" }) }]),
    hup,
  )
  for id in 0..5 {
    expect report.contains("Thread {id} (pool) leaves it unblocked")
  }

  expect report.contains("may go to threads 0 (pool), 1 (pool), 2 (pool) and 2 more\n")
}

test "a thread isn't blamed for the middle of a window if it blocked the signal there" {
  report = text(
    watch_of([
      Sample { threads: [open, library] },
      Sample { threads: [blocking, Thread { ..library, blocked: SignalSet.of([10]) }] },
      Sample { threads: [open, library] },
    ]),
    hup,
  )
  expect report.contains(
    "(gateway) leaves it unblocked, with no handler: 0.000s to 0.201s, on and off\n"
  )
  expect report.contains("(modbus) leaves it unblocked, with no handler: 0.000s to 0.201s\n")
}

test "each risk has its own words" {
  bypassed = Sample { threads: [Thread { ..open, caught: hup }], descriptors: reader }
  expect text(watch_of([bypassed]), hup).contains("SIGHUP can miss its descriptor")
  waiting = Sample { threads: [Thread { ..open, state: :in_sigwait }] }
  expect text(watch_of([waiting]), hup).contains("SIGHUP may kill the process (can't tell)")
  expect text(watch_of([Sample { threads: [blocking] }]), hup)
    .contains("No dangerous window was seen for SIGHUP.")
  expect text(watch_of([]), hup).contains("No sample could be taken")
}

test "a thread in sigwait is named as one that may kill, whatever else is wrong" {
  waiter = Thread { ..library, state: :in_sigwait }
  seen = each(Sample { threads: [waiter], descriptors: reader }, Sample { threads: [open, waiter] })
  report = text(watch_of([seen]), hup)
  expect report.contains("SIGHUP may kill the process (can't tell)")
  expect report.contains("Thread 101 (modbus) is in sigwait")
}

test "signals with the same story are told together" {
  report = text(watch_of([Sample { threads: [open] }], SignalSet.full()), SignalSet.of([1, 15, 20]))
  expect report.contains("  SIGHUP, SIGTERM can kill the process")
  expect report.contains("  SIGTSTP can stop the process")
  expect report.contains("Outcomes of SIGHUP, SIGTERM\n")
  expect report.contains(
    "  SIGCHLD, SIGCONT, SIGURG, SIGWINCH\n    0.000s to 0.001s  is discarded\n"
  )
}

test "the same signal is listed apart for the process and for a thread" {
  holder = Thread { ..library, blocked: hup, pending: hup }
  watch = watch_of([
    Sample { threads: [blocking, holder] },
    Sample { threads: [blocking, holder], process_pending: hup },
    Sample { threads: [blocking], process_pending: hup },
  ])
  expect text(watch, hup).contains("""
    Pending for the whole process
      0.100s to 0.201s  SIGHUP

    Pending for one thread
      0.000s to 0.101s  SIGHUP for thread 101 (modbus)

    Sampling
    """)
}

test "what the samples couldn't see is stated" {
  blind = Sample {
    threads: [blocking],
    descriptors: none,
    is_traced: true,
    has_missed_threads: true,
  }

  report = text(watch_of([blind]), hup)
  expect report.contains("waits [descriptors unknown]")
  expect report.contains("In 1 sample, threads came or went")
  expect report.contains("In 1 sample, descriptors couldn't be read")
  expect report.contains("In 1 sample, a debugger was attached")
}

test "a window isn't said to close just because the descriptors can't be read" {
  bypassed = Sample { threads: [Thread { ..open, caught: hup }], descriptors: reader }
  report = text(watch_of([bypassed, Sample { ..bypassed, descriptors: none }]), hup)
  expect report.contains("can miss its descriptor") and not report.contains("closed in")
}

test "a death is told just if its signal is in focus, and the last sample has no window for it" {
  (last, has_window) = each(
    (Sample { threads: [blocking] }, false),
    (Sample { threads: [Thread { ..open, caught: hup }], descriptors: none }, false),
    (Sample { threads: [open] }, true),
    (Sample { threads: [Thread { ..open, caught: hup }], descriptors: reader }, true),
    (Sample { threads: [Thread { ..open, state: :in_sigwait }] }, true),
  )
  first = Sample { threads: [each(open, blocking)] }
  ending = each(watch.Ending.killed(1), :killed(15), :exited(129), :process_ended)
  report = text(Watch { ..watch_of([first, last], SignalSet.full()), ending }, hup)
  expect report.contains("killed the process, though") == (ending == :killed(1) and not has_window)
}

test "the part on windows ends with a death, and then with sigwait" {
  waiter = Thread { ..blocking, state: :in_sigwait }
  seen = Watch { ..watch_of([Sample { threads: [waiter] }]), ending: :killed(1) }
  expect text(seen, hup, is_default_focus: true).contains("""
    No dangerous window was seen for SIGHUP.
    SIGHUP killed the process, though no window was open for it at the last sample.
    A thread was in sigwait. Name the signals that it waits for with -s, to see their windows.

    Outcomes of SIGHUP
    """)
}

test "with no sample, a death is only in the heading" {
  expect text(Watch { ..watch_of([]), ending: :killed(1) }, hup, is_default_focus: true) == """
    Process 100 (gateway) had been killed by SIGHUP by 0.000s.

    No sample could be taken, so nothing is known.

    """
}

test "the warning of a SIGHUP is the second line, with samples or without" {
  samples: List<Sample> = each([], [Sample { threads: [blocking] }])
  lines =
    text(Watch { ..watch_of(samples), may_get_sighup: true }, hup).lines().map(line => copy line)
  expect lines[1]
    == `Linux may send it SIGHUP when this tool exits. Use "run setsid PROGRAM" to prevent that.`
  expect lines[2] == ""
}

test "any samples can be reported, and no thread's name can drive the terminal" (
  samples: List<Sample>,
  focus: Signal,
) {
  chosen = SignalSet.of([focus])
  report = text(watch_of(samples, chosen), chosen)
  expect report.bytes.all(byte => byte >= ' ' or byte == '\n')
}

test "the expectations come before the windows, in order of signal number" {
  term = SignalSet.of([15])
  (starting, running) = (Thread { ..open, caught: term }, Thread { ..blocking, caught: term })
  working = Sample { threads: [running], descriptors: reader }
  samples: List<Sample> = [
    Sample { threads: [starting] },
    Sample { threads: [running] },
    working,
    Sample { ..working, threads: [running, Thread { ..library, caught: term }] },
    working,
  ]
  both = hup.union(term)
  expected: List<Expectation> = [
    Expectation { signal: 15, way: :handler, grace: 2s },
    Expectation { signal: 1, way: :descriptor, grace: 2s },
  ]
  expect text(watch_of(samples, both, expected), both).starts_with("""
    Process 100 (gateway) was watched for 0.500s, and left running.

    Expectations
      SIGHUP=descriptor: failed
        0.000s to 0.101s  excused as start-up
        0.300s to 0.301s  went wrong
          Thread 101 (modbus) can take it.
      SIGTERM=handler: passed

    Dangerous windows
    """)
}

test "the other stretches have their own words" {
  seen = watch_of(
    [
      Sample { threads: [blocking] },
      Sample { threads: [blocking], descriptors: none },
      Sample { threads: [open] },
    ],
    expected: [Expectation { signal: 1, way: :descriptor, may_wait: 0s, grace: 99ms }],
  )
  expect section(text(Watch { ..seen, ending: :exited(0), ended_at: 200ms }, hup), "Expectations")
    == [
      "  SIGHUP=descriptor: failed",
      "    0.000s to 0.001s  waited too long",
      "    0.100s to 0.101s  can't tell",
      "    0.200s to 0.201s  excused as exit",
    ]
}

test "a check ends by saying that the signal never worked, and then that it killed" {
  seen = watch_of([Sample { threads: [blocking] }], hup, [Expectation { signal: 1, way: :handler }])
  expect section(text(seen, hup), "Expectations")
    == ["  SIGHUP=handler: can't tell", "    It was never seen to work."]
  expect section(text(Watch { ..seen, ending: :killed(1) }, hup), "Expectations") == [
    "  SIGHUP=handler: failed",
    "    It was never seen to work.",
    "    It killed the process.",
    "  The program didn't end cleanly.",
  ]
}

test "an unclean end is told once, after all the checks, and leaves their verdicts alone" {
  (ending, is_told) = each<(watch.Ending, Bool)>(
    (:killed(11), true),
    (:exited(1), true),
    (:exited(255), true),
    (:exited(0), false),
    (:process_ended, false),
    (:time_up, false),
    (:interrupted, false),
    (:failed("no /proc"), false),
  )
  both = SignalSet.of([1, 28])
  seen = watch_of([Sample { threads: [blocking], descriptors: reader }], both, [
    Expectation { signal: 1, way: :descriptor },
    Expectation { signal: 28, way: :ignored },
  ])
  var lines: List<Text> = ["  SIGHUP=descriptor: passed", "  SIGWINCH=ignored: passed"]
  if is_told { lines.push("  The program didn't end cleanly.") }
  expect section(text(Watch { ..seen, ending }, both), "Expectations") == lines
}

test "an expectation only adds its own part, in which no name can drive the terminal" (
  samples: List<Sample>,
  expected: Expectation,
  ending: watch.Ending,
) {
  chosen = SignalSet.of([1, expected.signal])
  checked = Watch { ..watch_of(samples, chosen, [expected]), ending }
  part = expectations(checked)
  expect part.is_empty() == samples.is_empty()
  expect part.bytes.all(byte => byte >= ' ' or byte == '\n')

  top = heading(checked)
  rest = text(Watch { ..watch_of(samples, chosen), ending }, chosen).trim_prefix(top)
  expect text(checked, chosen) == top + (if samples.is_empty() { "" } else { "\n{part}" }) + rest
}

test "a short report has the warning, the checks, the windows, the doubts and the longest gap" {
  var history = History.new(hup, [Expectation { signal: 1, way: :descriptor, grace: 1s }])
  history.add(Sample { threads: [open] }, 0ms, 1ms)
  for start in [5ms, 15ms, 20ms] {
    history.add(Sample { threads: [blocking], descriptors: reader }, start, start + 801us)
  }

  seen = Watch { ..watch_of([]), history, ending: :killed(1), ended_at: 30ms, may_get_sighup: true }
  expect text(seen, hup, is_short: true) == """
    Process 100 (gateway) had been killed by SIGHUP by 0.030s.
    Linux may send it SIGHUP when this tool exits. Use "run setsid PROGRAM" to prevent that.

    Expectations
      SIGHUP=descriptor: failed
        0.000s to 0.001s  excused as start-up
        It killed the process.
      The program didn't end cleanly.

    Dangerous windows
      SIGHUP can kill the process: 0.000s to 0.001s, 1 sample
        Open from the first sample, and closed in 0.000s to 0.006s.
        Thread 100 (gateway) leaves it unblocked, with no handler: 0.000s to 0.001s
    SIGHUP killed the process, though no window was open for it at the last sample.

    4 samples, with gaps of up to 10.9ms between them.

    """
}

test "a short report of one sample gives no gap, and leaves out a debugger and missed threads" {
  only = Sample { threads: [blocking], is_traced: true, has_missed_threads: true }
  expect text(watch_of([only]), hup, is_short: true) == """
    Process 100 (gateway) was watched for 0.100s, and left running.

    No dangerous window was seen for SIGHUP.

    1 sample.

    """
}

test "a short report still says that descriptors couldn't be read" {
  seen =
    watch_of([Sample { threads: [blocking] }, Sample { threads: [blocking], descriptors: none }])
  expect text(seen, hup, is_short: true).ends_with("""
    No dangerous window was seen for SIGHUP.

    2 samples, with gaps of up to 101ms between them.
    In 1 sample, descriptors couldn't be read, and sigwait may be hidden too. Try as root.

    """)
}

test "a short report is the full one down to the outcomes, and then the samples" (
  samples: List<Sample>,
  expected: Expectation?,
  ending: watch.Ending,
  may_get_sighup: Bool,
  is_default_focus: Bool,
) {
  chosen = SignalSet.of([1, expected?.signal else 1])
  checked: List<Expectation> = if expected is some(one) { [one] } else { [] }
  seen = Watch { ..watch_of(samples, SignalSet.full(), checked), ending, may_get_sighup }
  full = text(seen, chosen, is_default_focus)
  short = text(seen, chosen, is_default_focus, is_short: true)
  if samples.is_empty() {
    expect short == full
    return
  }

  var last_part = if samples.size == 1 {
    "1 sample.\n"
  } else {
    "{samples.size} samples, with gaps of up to 101ms between them.\n"
  }

  // The reason for a failure can be any text, even a title, so titles are looked for below it.
  top = heading(seen)
  rest = full.strip_prefix(top) else panic("a report begins with its heading")
  for line in section(rest, "Sampling") {
    if line.contains("couldn't be read") { last_part.add("{line.trim()}\n") }
  }

  expect short == "{top}{rest.cut_text("\nOutcomes of SIGHUP").0}\n{last_part}"
}

// The test below reads a report as a person would, and checks it against each sample. Its model
// works from these plain facts about two signals, and uses none of the program's rules.
data Stance { blocks: Bool, is_pending: Bool }
type Action = default | handler | ignore
data Setup { threads: [Stance; 3], action: Action, has_descriptor: Bool, is_pending: Bool }
data Scene { setups: [Setup; 2], is_present: [Bool; 3] }
type Scenes = List<Scene> where 1 <= it.size <= 8

const signal_names: List<Text> = ["SIGHUP", "SIGINT"]

fn Scene.signals_where(self, holds: fn(Setup) -> Bool) -> SignalSet {
  SignalSet {
    bits: (if holds(@setups[0]) { 1 } else { 0 }) + (if holds(@setups[1]) { 2 } else { 0 }),
  }
}

fn Scene.ids(self) -> List<Int> { [0, 1, 2].filter(id => @is_present[id]) }

fn Scene.sample(self) -> Sample {
  Sample {
    threads: @ids().map(id => Thread {
      id,
      name: "t",
      blocked: @signals_where(setup => setup.threads[id].blocks),
      pending: @signals_where(setup => setup.threads[id].is_pending),
      caught: @signals_where(setup => setup.action == :handler),
      ignored: @signals_where(setup => setup.action == :ignore),
    }),
    process_pending: @signals_where(setup => setup.is_pending),
    descriptors: [Descriptor { number: 3, signals: @signals_where(setup => setup.has_descriptor) }],
  }
}

fn section(report: Str, title: Str) -> List<Text> {
  for part in report.split_text("\n\n") {
    lines = part.lines().map(line => copy line)
    if lines[0].starts_with(title) { return copy lines[1..] }
  }

  []
}

// Whether the first range of times in this line includes this sample.
fn spans(line: Str, number: Int) -> Bool {
  (before, some(after)) = line.cut_text("s to ") else return false
  before.last_bytes(5) <= "0.{number}00" and "0.{number}01" <= after.first_bytes(5)
}

fn check_windows(report: Str, name: Str, number: Int, danger: Str?, open_ids: [Int]) {
  var heading = "", named = List<Int>(), windows_here = 0
  for line in section(report, "Dangerous windows") {
    if line.starts_with("  SIG") { heading = line }
    if not heading.contains(name) or not spans(heading, number) { continue }

    if line == heading {
      windows_here += 1
      expect danger is some(words) and line.contains(words)
    } else if line.words().list() is ["Thread", digits, ..] and spans(line, number) {
      id = digits.to_int() else panic("it's an ID")
      if open_ids.has(id) { named.push(id) } else { expect line.ends_with("on and off") }
    }
  }

  expect windows_here == if danger is none { 0 } else { 1 }
  if danger is not none { expect named.sorted() == open_ids }
}

test "all that the report says of a sample is true, and nothing is left out" (scenes: Scenes) {
  focus = SignalSet.of([1, 2])
  report = text(watch_of(scenes.map(scene => scene.sample()), focus), focus)
  for number, scene in scenes {
    for at, name in signal_names {
      setup = scene.setups[at]
      open_ids = scene.ids().filter(id => not setup.threads[id].blocks)
      can_kill = not open_ids.is_empty() and setup.action == :default
      danger: Str? = if can_kill {
        "can kill the process"
      } else if not open_ids.is_empty() and setup.has_descriptor {
        "can miss its descriptor"
      } else {
        none
      }

      check_windows(report, name, number, danger, open_ids)

      title = if report.contains("of SIGHUP, SIGINT\n") {
        "Outcomes of"
      } else {
        "Outcomes of {name}"
      }

      [line] =
        section(report, title).filter(line => spans(line, number)) else panic("it has one line")
      expect line.contains("kills") == can_kill
      expect line.contains("[descriptor reliable]")
        == (setup.has_descriptor and open_ids.is_empty())

      expect setup.is_pending == section(report, "Pending for the whole")
        .any(row => spans(row, number) and row.ends_with(name))
      for id in 0..3 {
        expect (scene.is_present[id] and setup.threads[id].is_pending)
          == section(report, "Pending for one")
            .any(row => spans(row, number) and row.ends_with("{name} for thread {id} (t)"))
      }
    }
  }
}

// Whether a descriptor can really be missed, and whether the tool may read the descriptors.
data Truth { is_missed: Bool, is_hidden: Bool }
type Truths = List<Truth> where 1 <= it.size <= 8

fn Truth.sample(self) -> Sample {
  threads: List<Thread> = [Thread { ..open, caught: hup }]
  if @is_hidden { return Sample { threads, descriptors: none } }
  Sample { threads, descriptors: if @is_missed { reader } else { [] } }
}

test "a window is said to open or close in just the gaps where it was seen to" (truths: Truths) {
  report = text(watch_of(truths.map(truth => truth.sample())), hup)
  for number in 1..truths.size {
    (before, after) = (truths[number - 1], truths[number])
    gap = "0.{number - 1}00s to 0.{number}01s"
    was_seen = not before.is_hidden and not after.is_hidden and before.is_missed != after.is_missed
    expect report.contains("Opened in {gap}") == (was_seen and after.is_missed)
    expect report.contains("closed in {gap}") == (was_seen and before.is_missed)
  }
}
