import ./expectation { Expectation }
import ./sample { Sample, Thread }
import ./watch { Ending }

const hup = SignalSet.of([1])
const plain = Thread { id: 1, name: "gateway" }
const open = Sample { threads: [plain] }
const handled = Sample { threads: [Thread { ..plain, caught: hup }] }
const blocked = Sample { threads: [Thread { ..plain, blocked: hup }] }

// SIGHUP is expected to run its handler, and the start-up is excused.
fn exit_code(samples: [Sample], focus: SignalSet = hup, ending: Ending = :time_up) -> u8 {
  var history = History.new(focus, [Expectation { signal: 1, way: :handler, grace: 1s }])
  for sample in samples { history.add(sample, 0s, 0s) }
  seen = Watch { process_id: 1, name: "gateway", age: 0s, history, ending, ended_at: 0s }
  verdict(seen, focus, false).exit_code
}

test "an expected signal's check takes the place of its windows" {
  expect exit_code([open, handled]) == 0
  expect exit_code([Sample { threads: [Thread { ..plain, state: :in_sigwait }] }, handled]) == 0

  // No window is open in these.
  expect exit_code([handled, Sample { threads: [Thread { ..plain, ignored: hup }] }]) == 1
  expect exit_code([handled], ending: :killed(1)) == 1
  expect exit_code([blocked]) == 3
}

test "other signals, doubts and errors still count" {
  expect exit_code([each(handled, blocked)], SignalSet.of([1, 15])) == 1
  expect exit_code([handled], SignalSet.of([1, 28])) == 0
  expect exit_code([handled], SignalSet.of([1, 28]), :killed(28)) == 3
  expect exit_code([Sample { ..open, descriptors: none }, handled]) == 3
  expect exit_code([each(open, handled)], ending: :failed("no /proc")) == 2
}

test "an unclean end turns 0 into 3, and leaves a failure as it is" {
  ending = each(Ending.killed(9), :killed(11), :exited(1), :exited(255))
  expect exit_code([handled], ending: ending) == 3
  expect exit_code([handled, open, handled], ending: ending) == 1
}

test "a clean end, or one that wasn't seen, is no doubt" {
  ending = each(Ending.exited(0), :process_ended, :time_up, :interrupted)
  expect exit_code([handled], ending: ending) == 0
}

test "with no sample, not even a death is a danger" {
  expect exit_code([], ending: each(Ending.killed(1), :exited(0))) == 3
}
