import ./fake_proc
import ./procfs
import ./sample { ThreadState }

const hup = SignalSet.of([1])
const empty = SignalSet {}

fn history_of(samples: [Sample]) -> History {
  var history = History.new(SignalSet.of([1]))
  for number, sample in samples { history.add(sample, 10ms * number, 10ms * number + 1ms) }
  history
}

test "a signal pending for a thread is kept apart from one pending for the process" {
  worker = Thread { id: 2, name: "worker", pending: SignalSet.of([10]) }
  history =
    history_of([Sample { threads: [Thread { id: 1, name: "main" }, worker], process_pending: hup }])
  expect history.pending_for_process().map(run => run.value) == [1]
  expect history.pending_for_threads().map(run => run.value)
    == [ThreadSignal { thread: ThreadName { id: 2, name: "worker" }, signal: 10 }]
}

test "a handler or a descriptor is remembered after it's gone" {
  plain = Thread { id: 1, name: "main" }
  history = history_of([
    Sample { threads: [Thread { ..plain, caught: SignalSet.of([15]) }] },
    Sample { threads: [plain], descriptors: [Descriptor { number: 3, signals: hup }] },
    Sample { threads: [plain] },
  ])
  expect history.prepared_for().list() == [1, 15]
}

test "following other signals doesn't change a signal's forecasts" (
  samples: List<Sample>,
  signal: Signal,
) {
  var together = History.new(SignalSet.full()), alone = History.new(SignalSet.of([signal]))
  for sample in samples {
    together.add(sample, 0s, 0s)
    alone.add(sample, 0s, 0s)
  }

  expect together.forecasts_of(signal) == alone.forecasts_of(signal)
}

test "a window for a thread in sigwait isn't cut by another, and windows are in order" {
  waiter = Thread { id: 1, name: "main", state: :in_sigwait }
  alone = Sample { threads: [waiter] }
  history =
    history_of([alone, Sample { threads: [waiter, Thread { id: 2, name: "modbus" }] }, alone])
  expect history.windows(1).map(window => (window.risk, numbers(window.culprits)))
    == [(:unclear, [(0, 1, 2, true)]), (:harm, [(1, 2, 1, true)])]
}

test "a history ends stopped just if its last sample has a stopped thread" (samples: List<Sample>) {
  expect history_of(samples).ends_stopped()
    == (samples.last() is some(last)
      and last.threads.any(thread => thread.state is :stopped | :held))
}

// The model below works from these plain facts about SIGHUP, and keeps every sample.
type Mask = absent | blocks | open
data Scene { masks: [Mask; 3], has_handler: Bool, has_descriptor: Bool }

fn Scene.sample(self) -> Sample {
  var threads = List<Thread>()
  for id, mask in @masks {
    if mask == :absent { continue }
    blocked = if mask == :blocks { hup } else { empty }
    threads.push(Thread { id, name: "t", blocked, caught: if @has_handler { hup } else { empty } })
  }

  signals = if @has_descriptor { hup } else { empty }
  Sample { threads, descriptors: [Descriptor { number: 3, signals }] }
}

fn Scene.risk(self) -> Risk? {
  if not @masks.has(:open) { return none }
  if not @has_handler { :harm } else if @has_descriptor { :bypass } else { none }
}

// Each thread that leaves the signal open in these scenes, as (first sample, ID, last sample,
// whether it's open all the while).
fn open_threads(scenes: [Scene], first: Int, last: Int) -> List<(Int, Int, Int, Bool)> {
  var found = List<(Int, Int, Int, Bool)>()
  for id in 0..3 {
    part = scenes[first..last + 1]
    from = part.find_where(scene => scene.masks[id] == :open) else continue
    to = part.find_last_where(scene => scene.masks[id] == :open) else continue
    is_steady = part[from..to + 1].all(scene => scene.masks[id] == :open)
    found.push((first + from, id, first + to, is_steady))
  }

  found.sorted()
}

fn numbers(sightings: [Sighting]) -> List<(Int, Int, Int, Bool)> {
  sightings.map(
    seen => (Int(seen.first.number), seen.thread.id, Int(seen.last.number), seen.is_steady)
  )
}

test "the windows are just the stretches of risk, and name just the open threads" (
  scenes: List<Scene>,
) {
  windows = history_of(scenes.map(scene => scene.sample())).windows(1)
  var count = 0
  for first, scene in scenes {
    if scene.risk() is none or (first > 0 and scenes[first - 1].risk() == scene.risk()) { continue }

    var last = first
    while last + 1 < scenes.size and scenes[last + 1].risk() == scene.risk() { last += 1 }

    window = windows[count]
    count += 1
    expect window.risk == scene.risk()
    expect window.period.first.number == first and window.period.last.number == last
    expect (window.period.previous is none) == (first == 0)
    expect (window.period.next?.number else scenes.size) == last + 1
    expect numbers(window.culprits) == open_threads(scenes, first, last)
  }

  expect windows.size == count
}

test "the timeline has each sample's forecast, and the threads that could take the signal" (
  scenes: List<Scene>,
) {
  var next = 0
  for span in history_of(scenes.map(scene => scene.sample())).timeline(1) {
    expect span.period.first.number == next
    last = span.period.last.number
    for scene in scenes[next..last + 1] { expect span.forecast == forecast.of(scene.sample(), 1) }
    expect numbers(span.takers) == open_threads(scenes, next, last)
    next = last + 1
  }

  expect next == scenes.size
}

// The test below compares PID 1 with an ordinary process, whose threads ignore the signal just
// where PID 1's are spared.
data Member { blocks: Bool, state: ThreadState }
data InitScene { main: Member, others: [Member?; 2], has_handler: Bool, has_descriptor: Bool }

fn InitScene.sample(self, signal: Signal, is_init: Bool) -> Sample {
  only = SignalSet.of([signal])
  spares_all = not @main.blocks and @main.state != :in_sigwait
  var threads = List<Thread>()
  for id, place in [@others[0], some(@main), @others[1]] {
    member = place else continue
    is_main = id == 1
    if member.state == :exited and not is_main { continue }  // The sampler leaves these out.

    is_spared = (is_main or spares_all) and signal is not 9 | 19
    shown = Thread {
      id: 99 + id,
      name: "t",
      blocked: if member.blocks { only } else { empty },
      caught: if @has_handler { only } else { empty },
      ignored: if is_spared and not is_init { only } else { empty },
    }

    parsed = procfs.parse_status(fake_proc.status(shown, is_init: is_init)).thread
    threads.push(Thread { ..parsed, state: member.state })
  }

  signals = if @has_descriptor { only } else { empty }
  Sample { threads, descriptors: [Descriptor { number: 3, signals }] }
}

test "PID 1's other threads are only spared while its main thread is open to the signal" (
  scenes: List<InitScene>,
) {
  signal: Signal = each(1, 3, 9, 17, 19, 20)
  var init = History.new(SignalSet.of([signal])), ordinary = History.new(SignalSet.of([signal]))
  for scene in scenes {
    init.add(scene.sample(signal, is_init: true), 0s, 0s)
    ordinary.add(scene.sample(signal, is_init: false), 0s, 0s)
  }

  expect init.windows(signal) == ordinary.windows(signal)
  expect init.timeline(signal) == ordinary.timeline(signal)
}
