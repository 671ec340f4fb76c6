import ./sample { Descriptor }
import ./signals { SignalSet, sighup }

const hup = SignalSet.of([sighup])
const plain = Thread { id: 1, name: "gateway" }
const blocking = Thread { ..plain, blocked: hup }
const handling = Thread { ..plain, caught: hup }
const library = Thread { id: 2, name: "lib" }
const waiter = Thread { id: 3, name: "waiter", state: :in_sigwait }
const reader: List<Descriptor> = [Descriptor { number: 3, signals: hup }]

// The sample's standing, and the IDs of the threads to blame.
fn judge(
  way: Way,
  threads: [Thread],
  descriptors: List<Descriptor>? = [],
) -> (Standing, List<Int>) {
  found = Expectation { signal: sighup, way }.assess(Sample { threads: copy threads, descriptors })
  (found.standing, found.culprits.map(thread => thread.id))
}

test "a thread that takes the signal in another way is to blame" {
  way = each(Way.all)
  expect judge(way, [blocking, library]) == (:wrong, [2])
  expect judge(way, [handling]) == if way == :handler { (:good, []) } else { (:wrong, [1]) }
  expect judge(way, [Thread { ..plain, ignored: hup }])
    == if way == :ignored { (:good, []) } else { (:wrong, [1]) }
}

test "a descriptor is good only if it's expected, and no thread can take the signal from it" {
  way = each(Way.all)
  expect judge(way, [blocking], reader) == (if way == :descriptor { :good } else { :wrong }, [])
  expect judge(way, [handling], reader) == (:wrong, if way == :handler { [] } else { [1] })
}

test "a signal waits if it's blocked, or the process is paused" {
  expect judge(each(Way.all), [blocking]) == (:waiting, [])
  state = each(sample.ThreadState.stopped, :held)
  expect judge(:handler, [Thread { ..handling, state }]) == (:waiting, [])
  expect judge(:descriptor, [Thread { ..blocking, state }], reader) == (:waiting, [])
  expect judge(:handler, [Thread { ..plain, state }]) == (:wrong, [1])
}

test "a thread in sigwait leaves it unknown, and is never to blame" {
  expect judge(:sigwait, [blocking, waiter]) == (:unknown, [])
  expect judge(:descriptor, [blocking, waiter], reader) == (:unknown, [])
  expect judge(:handler, [handling, Thread { ..waiter, caught: hup }]) == (:unknown, [])

  // Neither the handler nor a wait is possible.
  expect judge(:handler, [blocking, waiter]) == (:wrong, [])
}

test "a handler that steals from sigwait is wrong, though the forecast is the same" {
  calm: List<Thread> = [Thread { ..handling, blocked: hup }, Thread { ..waiter, caught: hup }]
  stolen = calm + [Thread { ..library, caught: hup }]
  expect forecast.of(Sample { threads: calm }, sighup)
    == forecast.of(Sample { threads: stolen }, sighup)
  expect judge(:sigwait, calm) == (:unknown, []) and judge(:sigwait, stolen) == (:wrong, [2])
}

test "descriptors that can't be read leave it unknown, unless a thread is to blame" {
  expect judge(each(Way.all), [blocking], none) == (:unknown, [])
  expect judge(:handler, [handling], none) == (:unknown, [])
  expect judge(:descriptor, [blocking, waiter], none) == (:unknown, [])
  expect judge(:descriptor, [handling], none) == (:wrong, [1])
}

test "a main thread that has exited is only to blame if it loses the signal" {
  exited = Thread { ..plain, state: :exited }
  live = Thread { ..library, blocked: hup }
  expect judge(:descriptor, [exited, live], reader) == (:good, [])
  expect judge(:descriptor, [Thread { ..exited, ignored: hup }, live], reader) == (:wrong, [1])
}

test "PID 1 ignores a signal, unless its main thread blocks it" {
  init = Thread { ..plain, leads_init: true }
  expect judge(:ignored, [init, library]) == (:good, [])
  expect judge(:ignored, [init, library], reader) == (:wrong, [])
  expect judge(:ignored, [Thread { ..init, blocked: hup }, library]) == (:wrong, [2])
}

test "a default action meets `ignored` just if it's to discard the signal" {
  signal: Signal = each(1..65)
  found = Expectation { signal, way: :ignored }.assess(Sample { threads: [plain] })
  expect found.standing == if signal is 17 | 18 | 23 | 28 { :good } else { :wrong }
}

test "SIGKILL and SIGSTOP meet no expectation, even in sigwait" {
  expected = Expectation { signal: each(9, 19), way: each(Way.all) }
  expect expected.assess(Sample { threads: [each(plain, waiter)] }).standing == :wrong
}
