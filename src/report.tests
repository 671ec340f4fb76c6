import ./sample { Descriptor, Sample, Thread }

const hup = SignalSet.of([1])
const open = Thread { id: 100, name: "gateway" }
const blocking = Thread { ..open, blocked: hup }
const library = Thread { id: 101, name: "modbus" }
const reader: List<Descriptor> = [Descriptor { number: 3, signals: hup }]

// Sample n takes the first millisecond of the nth tenth of a second.
fn watch_of(samples: [Sample], followed: SignalSet = hup) -> Watch {
  var history = History.new(followed)
  for number, sample in samples { history.add(sample, 100ms * number, 100ms * number + 1ms) }
  Watch {
    process_id: 100,
    name: "gateway",
    age: 2s,
    history,
    ending: :time_up,
    ended_at: 100ms * samples.size,
  }
}

test "a library's thread opens a window" {
  watch = watch_of([
    Sample { threads: [open] },
    Sample { threads: [blocking] },
    Sample { threads: [blocking], descriptors: reader },
    Sample { threads: [blocking, library], descriptors: reader },
    Sample { threads: [blocking, library], descriptors: reader },
    Sample { threads: [blocking], descriptors: reader },
  ])
  expect text(watch, hup) == """
    Process 100 (gateway) was watched for 0.600s, and left running.

    Dangerous windows
      SIGHUP can kill the process: 0.000s to 0.001s, 1 sample
        Open from the first sample, and closed in 0.000s to 0.101s.
        Thread 100 (gateway) leaves it unblocked, with no handler: 0.000s to 0.001s
      SIGHUP can kill the process: 0.300s to 0.401s, 2 samples
        Opened in 0.200s to 0.301s, and closed in 0.400s to 0.501s.
        Thread 101 (modbus) leaves it unblocked, with no handler: 0.300s to 0.401s

    Outcomes of SIGHUP
      0.000s to 0.001s  kills the process
        may go to thread 100 (gateway)
      0.100s to 0.101s  waits
      0.200s to 0.201s  is read from a descriptor [descriptor reliable]
      0.300s to 0.401s  kills the process, or is read from a descriptor [descriptor not reliable]
        may go to thread 101 (modbus)
      0.500s to 0.501s  is read from a descriptor [descriptor reliable]

    Signal descriptors
      0.200s to 0.501s  fd 3 reads SIGHUP

    Pending for the whole process
      None seen.

    Pending for one thread
      None seen.

    Sampling
      6 samples. Anything that came and went between samples was missed.
      Before the first: the process ran unseen for up to 2.001s.
      Between samples: the gaps averaged 101ms. The longest were:
        0.000s to 0.101s  101ms
        0.100s to 0.201s  101ms
        0.200s to 0.301s  101ms
        0.300s to 0.401s  101ms
        0.400s to 0.501s  101ms
      After the last: up to 100ms passed before the watch ended.

    """
}

test "a window names every thread, though a timeline doesn't" {
  report = text(
    watch_of([Sample { threads: List.filled_by(5, n => Thread { id: n, name: "pool" }) }]),
    hup,
  )
  for id in 0..5 {
    expect report.contains("Thread {id} (pool) leaves it unblocked")
  }

  expect report.contains("may go to threads 0 (pool), 1 (pool), 2 (pool) and 2 more\n")
}

test "a thread isn't blamed for the middle of a window if it blocked the signal there" {
  report = text(
    watch_of([
      Sample { threads: [open, library] },
      Sample { threads: [blocking, Thread { ..library, blocked: SignalSet.of([10]) }] },
      Sample { threads: [open, library] },
    ]),
    hup,
  )
  expect report.contains(
    "(gateway) leaves it unblocked, with no handler: 0.000s to 0.201s, on and off\n"
  )
  expect report.contains("(modbus) leaves it unblocked, with no handler: 0.000s to 0.201s\n")
}

test "each risk has its own words" {
  bypassed = Sample { threads: [Thread { ..open, caught: hup }], descriptors: reader }
  expect text(watch_of([bypassed]), hup).contains("SIGHUP can miss its descriptor")
  waiting = Sample { threads: [Thread { ..open, state: :in_sigwait }] }
  expect text(watch_of([waiting]), hup).contains("SIGHUP may kill the process (can't tell)")
  expect text(watch_of([Sample { threads: [blocking] }]), hup)
    .contains("No dangerous window was seen for SIGHUP.")
  expect text(watch_of([]), hup).contains("No sample could be taken")
}

test "signals with the same story are told together" {
  report = text(watch_of([Sample { threads: [open] }], SignalSet.full()), SignalSet.of([1, 15, 20]))
  expect report.contains("  SIGHUP, SIGTERM can kill the process")
  expect report.contains("  SIGTSTP can stop the process")
  expect report.contains("Outcomes of SIGHUP, SIGTERM\n")
  expect report.contains(
    "  SIGCHLD, SIGCONT, SIGURG, SIGWINCH\n    0.000s to 0.001s  is discarded\n"
  )
}

test "the same signal is listed apart for the process and for a thread" {
  holder = Thread { ..library, blocked: hup, pending: hup }
  watch = watch_of([
    Sample { threads: [blocking, holder] },
    Sample { threads: [blocking, holder], process_pending: hup },
    Sample { threads: [blocking], process_pending: hup },
  ])
  expect text(watch, hup).contains("""
    Pending for the whole process
      0.100s to 0.201s  SIGHUP

    Pending for one thread
      0.000s to 0.101s  SIGHUP for thread 101 (modbus)

    Sampling
    """)
}

test "what the samples couldn't see is stated" {
  blind = Sample {
    threads: [blocking],
    descriptors: none,
    is_traced: true,
    has_missed_threads: true,
  }

  report = text(watch_of([blind]), hup)
  expect report.contains("waits [descriptors unknown]")
  expect report.contains("In 1 sample, threads came or went")
  expect report.contains("In 1 sample, descriptors couldn't be read")
  expect report.contains("In 1 sample, a debugger was attached")
}

test "any samples can be reported, and no thread's name can drive the terminal" (
  samples: List<Sample>,
  focus: Signal,
) {
  chosen = SignalSet.of([focus])
  report = text(watch_of(samples, chosen), chosen)
  expect report.bytes.all(byte => byte >= ' ' or byte == '\n')
}
