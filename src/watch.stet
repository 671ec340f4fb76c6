// Samples a process again and again, until there's a reason to stop.
import exec
import sockets
import system
import unix
import ./expectation { Expectation }
import ./history { History }
import ./sampler { Sampler }
import ./signals { Signal, SignalSet }

pub data Plan {
  followed: SignalSet,
  expected: List<Expectation>,
  pause: Duration,
  limit: Duration?,
}

pub type Ending =
  | exited(Int)
  | killed(Signal)
  | process_ended  // in a way that only its parent knows
  | time_up
  | interrupted
  | failed(Text)

pub data LaunchFailure { message: Text }

LaunchFailure is Shown {
  fn text(self) -> LogLine { system.unquoted_line(@message) }
}

// Times count from the start of the watch.
pub data Watch {
  process_id: Int,
  name: Text,
  age: Duration,  // how long the process had been running by then
  history: History,
  ending: Ending,
  ended_at: Duration,
  may_get_sighup: Bool = false,  // from Linux, when this tool exits
}

pub fn attach(process_id: Int, plan: Plan, interrupts: sockets.SignalQueue) -> Watch {
  // The age is read after the origin, so that a delay between the two can't go uncounted.
  claim before Process.read_clock(_) { Clock.monotonic called }
  claim if succeeds {
    last follow returned followed and identical(result, followed)
  }

  sampler = Sampler.open(process_id)
  origin = Clock.monotonic()
  age = 1us * (Process.read_clock(:since_boot) / 1000) - sampler.started
  follow(sampler, origin, age, plan, interrupts)
}

// Starts a command, and watches it from that moment.
pub fn launch(command: exec.Command, plan: Plan, interrupts: sockets.SignalQueue) -> Watch {
  // The time that the program takes to start counts as unseen.
  claim before start_program(_) { Clock.monotonic called }

  // All that it adds to the watch is how the process ended, or what may yet end it.
  claim if succeeds {
    last follow returned followed
      and identical(result, Watch {
        ..followed,
        ending: result.ending,
        may_get_sighup: result.may_get_sighup,
      })
      and (result.ending == followed.ending or followed.ending == :process_ended)
  }

  // This is asked first, since a hangup takes the terminal away but doesn't prevent the SIGHUP.
  is_controlling = is_controlling_process()

  origin = Clock.monotonic()
  child = start_program(command)
  process_id = Exec.pid(child)
  sampler = Sampler.open(process_id) catch e {
    fail LaunchFailure { message: "process {process_id} was started, but can't be watched: {e}" }
  }

  var watch = follow(sampler, origin, 0s, plan, interrupts)
  if watch.ending == :process_ended and Exec.has_ended(child) {
    watch.ending = match exec.wait_for_end(child) {
      :exited(code) => :exited(code)
      :killed(number) => :killed(Signal.of(number) else panic("Linux has 64 signals"))
      :gone | :timed_out => :process_ended
    }
  }

  // Linux sends SIGHUP to a terminal's foreground group when its controlling process exits, and to
  // a group that's orphaned while it has a stopped process.
  watch.may_get_sighup = (is_controlling or watch.history.ends_stopped())
    and not Exec.has_ended(child)
    and is_in_own_group(sampler)
  watch
}

// A failure in these two mustn't cost the report, so it's taken as a reason to warn.
fn is_controlling_process() -> Bool {
  own_id = Process.pid()
  Process.identity().session == own_id and (sampler.has_terminal(own_id) catch _ { true })
}

fn is_in_own_group(program: Sampler) -> Bool {
  program.is_alive_in(Process.identity().process_group) catch _ { true }
}

// The child is detached, because any other kind is sent SIGKILL when this program ends. It stays in
// this process group, since a new one would reset the signals that it inherits as ignored.
fn start_program(command: exec.Command) -> exec.ChildId {
  options = exec.Start {
    input: :inherit,
    output: :inherit,
    error: :inherit,
    passes_inherited_fds: true,
  }

  match exec.start_detached(command, options) {
    :started(child) => child
    :not_runnable => fail LaunchFailure {
      message: "the program isn't a binary, or a script with a #! line",
    }
    :failed(cause) => fail LaunchFailure { message: "couldn't start the program: {cause}" }
  }
}

fn follow(
  take sampler: Sampler,
  origin: MonotonicTime,
  age: Duration,
  plan: Plan,
  interrupts: sockets.SignalQueue,
) -> Watch {
  claim last keep_sampling returned reason and result.ending == reason
    or (keep_sampling failed _ and result.ending is :failed(_))
  claim result.history.expectations() == plan.expected
  claim result.history.followed == plan.followed

  var history = History.new(plan.followed, plan.expected)

  // What was seen before a failure is still worth reporting.
  ending = keep_sampling(edit sampler, edit history, origin, plan, interrupts) catch e {
    Ending.failed("{e}")
  }

  ended_at = Clock.monotonic() - origin
  Watch { process_id: sampler.process_id, name: sampler.name, age, history, ending, ended_at }
}

fn keep_sampling(
  edit sampler: Sampler,
  edit history: History,
  origin: MonotonicTime,
  plan: Plan,
  interrupts: sockets.SignalQueue,
) -> Ending {
  // The process is only said to have ended if the sampler found that it had.
  claim if succeeds and result == :process_ended { last Sampler.next returned :ended }

  claim history.expectations() == (old history).expectations()
  claim history.followed == (old history).followed

  // Each sample that's taken is recorded as it is.
  claim after Sampler.next returned :seen(_) { History.add called }
  claim before History.add(_, sample, _, _) {
    last Sampler.next returned :seen(taken) and taken == sample
  }

  loop {
    start = Clock.monotonic() - origin
    reading = sampler.next()
    end = Clock.monotonic() - origin
    match reading {
      :seen(sample) => history.add(sample, start, end)
      :unsettled => {}  // This shows in the report as a longer gap.
      :ended => return :process_ended
    }

    var pause = plan.pause
    if plan.limit is some(limit) {
      if end >= limit { return :time_up }
      pause = min(pause, limit - end)
    }

    // The queue only waits for whole milliseconds.
    if interrupts.next(wait: pause.round_up(1ms)) is not none { return :interrupted }
  }
}
