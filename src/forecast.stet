// Works out what a signal could do, if it were sent to the process at the time of a sample.
import ./sample { Sample, Thread }
import ./signals { Signal, sigcont, sigkill, sigstop }

// `continues` happens as well as one of the others.
pub table Outcome | phrase: Str                          | is_harmful: Bool = false {
  continues       | "continues the process"
  kills           | "kills the process"                  | true
  dumps_core      | "kills the process with a core dump" | true
  stops           | "stops the process"                  | true
  handled         | "runs the handler"
  accepted        | "is taken by sigwait"
  read            | "is read from a descriptor"
  discarded       | "is discarded"
  waits           | "waits"
}

// `unknown` means that the descriptors couldn't be read.
pub type DescriptorStatus = absent | reliable | unreliable | unknown

pub type Risk =
  // A thread lets the signal kill or stop the process.
  | harm
  // A thread can take the signal, so that its descriptor never gets it. Harm takes this in.
  | bypass
  // A thread in sigwait may be waiting for the signal, or else leaves it free to do harm.
  | unclear

pub data Forecast { outcomes: List<Outcome>, descriptor: DescriptorStatus, risks: List<Risk> }

// What happens if the signal is delivered to this thread. `is_spared` is from `init_spares_all`.
fn delivery(thread: Thread, signal: Signal, is_spared: Bool = false) -> Outcome {
  if thread.caught.has(signal) { return :handled }
  if thread.ignored.has(signal) { return :discarded }
  if is_spared or (thread.leads_init and signal != sigkill and signal != sigstop) {
    return :discarded
  }

  match signals.default_action(signal) {
    :terminate => :kills
    :dump_core => :dumps_core
    :stop => :stops
    :discard => :discarded
  }
}

// PID 1 drops a signal that it has no handler for, but Linux is believed to go by its main thread's
// mask. In sigwait, that thread's own mask is hidden, and may block the signal.
fn init_spares_all(sample: Sample, signal: Signal) -> Bool {
  signal != sigkill
    and signal != sigstop
    and sample.threads.any(
      thread => thread.leads_init and not thread.blocked.has(signal) and thread.state != :in_sigwait
    )
}

// Linux drops an ignored signal as it's sent unless the main thread blocks it, and goes by that
// thread's mask even after it has exited.
pub fn can_take(thread: Thread, signal: Signal) -> Bool {
  claim result == is_open_to(thread, signal)

  not thread.blocked.has(signal)
    and (thread.state != :exited or delivery(thread, signal) == :discarded)
}

fn may_accept(thread: Thread, signal: Signal) -> Bool {
  thread.state == :in_sigwait and signal != sigkill and signal != sigstop
}

// Whether this thread is one that gives the signal this risk, in a sample where it has that risk.
pub fn is_to_blame(thread: Thread, signal: Signal, risk: Risk) -> Bool {
  claim if thread.blocked.has(signal) { not result }
  claim result == is_culprit(thread, signal, risk)

  can_take(thread, signal) and match risk {
    :harm => delivery(thread, signal).is_harmful and not may_accept(thread, signal)
    :unclear => delivery(thread, signal).is_harmful and may_accept(thread, signal)
    :bypass => true
  }
}

// The threads outside sigwait that can take the signal, with another outcome than this one.
pub fn diverters(sample: Sample, signal: Signal, outcome: Outcome) -> List<Thread> {
  is_spared = init_spares_all(sample, signal)
  sample.threads.filter(
    thread => thread.state != :in_sigwait
      and can_take(thread, signal)
      and delivery(thread, signal, is_spared) != outcome
  )
}

fn descriptor_status(sample: Sample, signal: Signal) -> DescriptorStatus {
  if sample.descriptors is none { return :unknown }
  if not sample.has_descriptor(signal) { return :absent }
  if sample.threads.all(thread => thread.blocked.has(signal)) { :reliable } else { :unreliable }
}

fn is_present(risk: Risk, sample: Sample, signal: Signal, is_spared: Bool) -> Bool {
  threads = sample.threads
  threads.any(thread => is_to_blame(thread, signal, risk)) and match risk {
    :harm | :unclear => not is_spared
    :bypass => sample.has_descriptor(signal)
      and (is_spared or not threads.any(thread => is_to_blame(thread, signal, :harm)))
  }
}

// Whether the thread would still be paused after this signal was sent.
fn stays_paused(thread: Thread, signal: Signal) -> Bool {
  signal != sigkill and (thread.state == :held or (thread.state == :stopped and signal != sigcont))
}

fn is_possible(outcome: Outcome, sample: Sample, signal: Signal, is_spared: Bool) -> Bool {
  threads = sample.threads
  match outcome {
    :kills | :dumps_core | :stops | :handled | :discarded => threads.any(
      thread => can_take(thread, signal) and delivery(thread, signal, is_spared) == outcome
    )
    :accepted => threads.any(thread => can_take(thread, signal) and may_accept(thread, signal))
    :read => sample.has_descriptor(signal)
    // A paused thread may be the one that reads the descriptor.
    :waits => threads.all(thread => not can_take(thread, signal) or stays_paused(thread, signal))
      and (not sample.has_descriptor(signal) or threads.any(thread => stays_paused(thread, signal)))
    :continues => signal == sigcont and threads.any(thread => thread.state == :stopped)
  }
}

// The claims' terms follow. They use none of the code above, so that a slip there can't change
// them.

// Nothing in this thread stands between the signal and its default action.
pub spec fn has_default(thread: Thread, signal: Signal) -> Bool {
  not thread.caught.has(signal)
    and not thread.ignored.has(signal)
    and (not thread.leads_init or signal == sigkill or signal == sigstop)
}

// The process is PID 1, and its main thread is known to leave the signal unblocked.
pub spec fn is_shielded(sample: Sample, signal: Signal) -> Bool {
  signal is not 9 | 19 and any thread in sample.threads {
    thread.leads_init and not (thread.blocked.has(signal) or thread.state == :in_sigwait)
  }
}

// A live thread leaves the signal unblocked, with its default action.
pub spec fn is_unguarded(thread: Thread, signal: Signal) -> Bool {
  thread.state != :exited and not thread.blocked.has(signal) and has_default(thread, signal)
}

// The signal could take its default action through this thread.
pub spec fn is_exposed(sample: Sample, thread: Thread, signal: Signal) -> Bool {
  is_unguarded(thread, signal) and not is_shielded(sample, signal)
}

// The signal could kill or stop the process through this thread.
pub spec fn endangers(sample: Sample, thread: Thread, signal: Signal) -> Bool {
  is_exposed(sample, thread, signal) and signals.default_action(signal) != :discard
}

// The thread leaves the signal unblocked, and is alive or else makes Linux drop it.
pub spec fn is_open_to(thread: Thread, signal: Signal) -> Bool {
  is_dropped = not thread.caught.has(signal)
    and (not has_default(thread, signal) or signals.default_action(signal) == :discard)
  not thread.blocked.has(signal) and (thread.state != :exited or is_dropped)
}

// No thread can wait for SIGKILL or SIGSTOP.
pub spec fn may_wait_for(thread: Thread, signal: Signal) -> Bool {
  thread.state == :in_sigwait and signal is not 9 | 19
}

// The thread gives the signal this risk, in a sample that has the risk.
pub spec fn is_culprit(thread: Thread, signal: Signal, risk: Risk) -> Bool {
  lets_harm = is_unguarded(thread, signal) and signals.default_action(signal) != :discard
  match risk {
    :harm => lets_harm and not may_wait_for(thread, signal)
    :unclear => lets_harm and may_wait_for(thread, signal)
    :bypass => is_open_to(thread, signal)
  }
}

pub spec fn is_read(sample: Sample, signal: Signal) -> Bool {
  sample.descriptors is some(all) and any descriptor in all { descriptor.signals.has(signal) }
}

// The thread could let the signal kill or stop the process, or take it from its descriptor.
pub spec fn puts_at_risk(sample: Sample, thread: Thread, signal: Signal) -> Bool {
  endangers(sample, thread, signal) or (is_read(sample, signal) and is_open_to(thread, signal))
}

// There's a descriptor, and every observed thread blocks the signal.
pub spec fn is_reliable(sample: Sample, signal: Signal) -> Bool {
  is_read(sample, signal) and every thread in sample.threads { thread.blocked.has(signal) }
}

pub spec fn has_culprit(sample: Sample, signal: Signal, risk: Risk) -> Bool {
  (risk == :bypass or not is_shielded(sample, signal))
    and any thread in sample.threads { is_culprit(thread, signal, risk) }
}

pub spec fn has_risk(sample: Sample, signal: Signal, risk: Risk) -> Bool {
  has_culprit(sample, signal, risk)
    and (if risk == :bypass {
      is_read(sample, signal) and not has_culprit(sample, signal, :harm)
    })
}

// The signal is said to kill or stop just when that's its default action and a thread is exposed.
pub spec fn states_harm(outcomes: [Outcome], sample: Sample, signal: Signal) -> Bool {
  action = signals.default_action(signal)
  has_exposed = any thread in sample.threads { is_exposed(sample, thread, signal) }
  outcomes.has(:kills) == (has_exposed and action == :terminate)
    and outcomes.has(:dumps_core) == (has_exposed and action == :dump_core)
    and outcomes.has(:stops) == (has_exposed and action == :stop)
}

// Nothing else becomes of the signal, though a paused process has to be continued to read it.
pub spec fn states_only_read(outcomes: [Outcome], sample: Sample) -> Bool {
  is_paused = any thread in sample.threads { thread.state is :stopped | :held }
  every outcome: Outcome {
    outcomes.has(outcome) == (outcome == :read) or (is_paused and outcome is :waits | :continues)
  }
}

pub spec fn Forecast.describes(self, sample: Sample, signal: Signal) -> Bool {
  (every risk: Risk { @risks.has(risk) == has_risk(sample, signal, risk) })
    and states_harm(@outcomes, sample, signal)
    and (@descriptor == :reliable) == is_reliable(sample, signal)
    and (if @descriptor == :reliable { @risks.is_empty() and states_only_read(@outcomes, sample) })
    and (@descriptor == :unknown) == (sample.descriptors is none)
}

pub fn of(sample: Sample, signal: Signal) -> Forecast {
  claim result.describes(sample, signal)

  // A live thread that can take the signal from its descriptor is a danger, even if the signal is
  // handled or ignored.
  claim every thread in sample.threads {
    if is_read(sample, signal) and thread.state != :exited and not thread.blocked.has(signal) {
      result.risks.has(:harm)
        or (result.risks.has(:bypass) and is_to_blame(thread, signal, :bypass))
    }
  }

  // One exposed thread is enough for a warning, whatever the others do, and it gets the blame.
  claim every thread in sample.threads {
    if is_exposed(sample, thread, signal) and signals.default_action(signal) != :discard {
      risk: Risk = if may_wait_for(thread, signal) { :unclear } else { :harm }
      result.risks.has(risk)
        and is_to_blame(thread, signal, risk)
        and (if signals.default_action(signal) == :terminate { result.outcomes.has(:kills) })
        and (if signals.default_action(signal) == :dump_core { result.outcomes.has(:dumps_core) })
    }
  }

  // No signal that could do harm is called safe, and no warning comes without a thread to name.
  claim every outcome in result.outcomes {
    if outcome.is_harmful { result.risks.has(:harm) or result.risks.has(:unclear) }
  }

  claim every risk in result.risks {
    any thread in sample.threads { is_to_blame(thread, signal, risk) }
  }

  // There's only doubt about a signal that sigwait might really take.
  claim if result.risks.has(:unclear) { result.outcomes.has(:accepted) }

  // A stopped process acts on nothing but SIGKILL and SIGCONT, whatever it has set up.
  claim if signal is not 9 | 18 and not sample.threads.is_empty() {
    result.outcomes.has(:waits)
      or any thread in sample.threads { thread.state is not :stopped | :held }
  }

  claim result.outcomes.has(:continues)
    == (signal == 18 and any thread in sample.threads { thread.state == :stopped })

  // Something always becomes of a signal.
  claim any outcome: Outcome { outcome != :continues and result.outcomes.has(outcome) }

  is_spared = init_spares_all(sample, signal)
  Forecast {
    outcomes: Outcome.all.filter(outcome => is_possible(outcome, sample, signal, is_spared)),
    descriptor: descriptor_status(sample, signal),
    risks: Risk.all.filter(risk => is_present(risk, sample, signal, is_spared)),
  }
}

pub spec fn as_ordinary(thread: Thread) -> Thread { Thread { ..thread, leads_init: false } }

// While PID 1's main thread blocks a signal, the risks and the blame are those of any other
// process. These two decide which threads a window names.
pub proof fn init_is_judged_alike(init: Sample, ordinary: Sample, signal: Signal, risk: Risk) {
  require ordinary.threads == init.threads.map(as_ordinary)
  require ordinary.descriptors == init.descriptors
  require every thread in init.threads {
    if thread.leads_init { thread.blocked.has(signal) }
  }

  claim has_risk(init, signal, risk) == has_risk(ordinary, signal, risk)
  claim every thread in init.threads {
    is_culprit(thread, signal, risk) == is_culprit(as_ordinary(thread), signal, risk)
  }
}
