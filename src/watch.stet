// Samples a process again and again, until there's a reason to stop.
import sockets
import unix
import ./history { History }
import ./sampler { Sampler }
import ./signals { SignalSet }

pub data Plan { followed: SignalSet, pause: Duration, limit: Duration? }

pub type Ending = process_ended | time_up | interrupted | failed(Text)

// Times count from the start of the watch.
pub data Watch {
  process_id: Int,
  name: Text,
  age: Duration,  // how long the process had been running by then
  history: History,
  ending: Ending,
  ended_at: Duration,
}

pub fn attach(process_id: Int, plan: Plan, interrupts: sockets.SignalQueue) -> Watch {
  var sampler = Sampler.open(process_id)
  age = 1us * (Process.read_clock(:since_boot) / 1000) - sampler.started
  origin = Clock.monotonic()
  var history = History.new(plan.followed)

  // What was seen before a failure is still worth reporting.
  ending = keep_sampling(edit sampler, edit history, origin, plan, interrupts) catch e {
    Ending.failed("{e}")
  }

  Watch {
    process_id,
    name: sampler.name,
    age,
    history,
    ending,
    ended_at: Clock.monotonic() - origin,
  }
}

fn keep_sampling(
  edit sampler: Sampler,
  edit history: History,
  origin: MonotonicTime,
  plan: Plan,
  interrupts: sockets.SignalQueue,
) -> Ending {
  loop {
    start = Clock.monotonic() - origin
    reading = sampler.next()
    end = Clock.monotonic() - origin
    match reading {
      :seen(sample) => history.add(sample, start, end)
      :unsettled => {}  // This shows in the report as a longer gap.
      :ended => return :process_ended
    }

    var pause = plan.pause
    if plan.limit is some(limit) {
      if end >= limit { return :time_up }
      pause = min(pause, limit - end)
    }

    // The queue only waits for whole milliseconds.
    if interrupts.next(wait: pause.round_up(1ms)) is not none { return :interrupted }
  }
}
