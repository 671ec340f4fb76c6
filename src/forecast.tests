import ./sample { Descriptor }
import ./signals { SignalSet, sighup }

const hup = SignalSet.of([sighup])
const plain = Thread { id: 1, name: "gateway" }
const blocking = Thread { ..plain, blocked: hup }

fn bare(threads: [Thread]) -> Sample { Sample { threads: copy threads } }

fn with_descriptor(threads: [Thread]) -> Sample {
  Sample { threads: copy threads, descriptors: [Descriptor { number: 3, signals: hup }] }
}

fn expected(
  outcomes: [Outcome],
  risks: [Risk],
  descriptor: DescriptorStatus = :absent,
) -> Forecast {
  Forecast { outcomes: copy outcomes, descriptor, risks: copy risks }
}

test "a reload works, waits or kills" {
  expect of(bare([Thread { ..plain, caught: hup }]), sighup) == expected([:handled], [])
  expect of(bare([blocking, blocking]), sighup) == expected([:waits], [])
  expect of(bare([blocking, plain]), sighup) == expected([:kills], [:harm])
  expect of(bare([Thread { ..plain, ignored: hup }]), sighup) == expected([:discarded], [])
}

test "one thread that doesn't block a signal spoils its descriptor" {
  expect of(with_descriptor([blocking, blocking]), sighup) == expected([:read], [], :reliable)
  expect of(with_descriptor([blocking, plain]), sighup)
    == expected([:kills, :read], [:harm], :unreliable)
  expect of(with_descriptor([Thread { ..plain, caught: hup }]), sighup)
    == expected([:handled, :read], [:bypass], :unreliable)
}

test "descriptors that can't be read aren't taken to be absent" {
  expect of(Sample { threads: [blocking], descriptors: none }, sighup)
    == expected([:waits], [], :unknown)
}

test "each default action has its outcome" {
  expect of(bare([plain]), 3) == expected([:dumps_core], [:harm])
  expect of(bare([plain]), 17) == expected([:discarded], [])
  expect of(bare([plain]), 20) == expected([:stops], [:harm])
  expect of(bare([plain]), 40) == expected([:kills], [:harm])
}

test "a thread in sigwait is neither cleared nor convicted" {
  waiter = Thread { ..plain, state: :in_sigwait }
  expect of(bare([blocking, waiter]), sighup) == expected([:kills, :accepted], [:unclear])
  expect of(bare([plain, waiter]), sighup) == expected([:kills, :accepted], [:harm, :unclear])
  expect of(with_descriptor([blocking, waiter]), sighup)
    == expected([:kills, :accepted, :read], [:bypass, :unclear], :unreliable)
  expect not is_to_blame(waiter, sighup, :harm)
  expect of(bare([waiter]), sigkill).outcomes == [:kills]
}

test "a stopped process keeps a signal for later" {
  stopped = Thread { ..plain, state: :stopped }
  expect of(bare([stopped]), sighup) == expected([:kills, :waits], [:harm])
  expect of(bare([stopped]), sigkill) == expected([:kills], [:harm])
}

test "SIGCONT continues a stopped process, even if it's blocked, but not one that a debugger holds" {
  stopped = Thread { ..plain, state: :stopped }
  cont = SignalSet.of([sigcont])
  expect of(bare([Thread { ..stopped, caught: cont }]), sigcont).outcomes == [:continues, :handled]
  expect of(bare([Thread { ..stopped, blocked: cont }]), sigcont).outcomes == [:continues, :waits]
  expect of(bare([Thread { ..plain, state: :held }]), sigcont).outcomes == [:discarded, :waits]
}

test "a main thread that has exited can't kill, but can still lose an ignored signal" {
  exited = Thread { ..plain, state: :exited }
  expect of(with_descriptor([exited, blocking]), sighup) == expected([:read], [], :unreliable)
  expect of(
    with_descriptor([Thread { ..exited, ignored: hup }, Thread { ..blocking, ignored: hup }]),
    sighup,
  ) == expected([:read, :discarded], [:bypass], :unreliable)
}

test "PID 1 drops a signal that it has no handler for" {
  init = Thread { ..plain, leads_init: true }
  expect of(bare([init]), sighup) == expected([:discarded], [])
  expect of(bare([Thread { ..init, caught: hup }]), sighup) == expected([:handled], [])
  expect of(bare([init]), sigkill) == expected([:kills], [:harm])
}

test "the order of the threads doesn't matter" (seen: Sample, signal: Signal) {
  expect of(Sample { ..seen, threads: seen.threads.reversed() }, signal) == of(seen, signal)
}
