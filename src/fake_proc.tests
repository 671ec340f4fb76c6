// The files that /proc would have for process 100.
import ./sample { Thread }
import ./signals { SignalSet }

pub fn stat(state: Str = "S", ticks: Int = 0, flags: Int = 0, cpu_ticks: Int = 0) -> List<u8> {
  "100 (gateway) {state} 1 1 1 0 -1 {flags} 0 0 0 0 {cpu_ticks} 0 0 0 20 0 1 0 {ticks} 0 0\n".into_bytes()
}

fn hex(set: SignalSet) -> Text { set.bits.hex(16) }

pub fn status(
  thread: Thread,
  process_pending: SignalSet = SignalSet {},
  thread_count: Int = 1,
  tracer: Int = 0,
  is_running: Bool = false,
  sleeps: Int = 0,
  is_init: Bool = false,  // whether it's PID 1 inside a container
) -> List<u8> {
  state = match thread.state {
    :exited => "Z (zombie)"
    :stopped => "T (stopped)"
    :held => "t (tracing stop)"
    :active | :in_sigwait => if is_running { "R (running)" } else { "S (sleeping)" }
  }

  lines = [
    "Name:\t{thread.name}\nState:\t{state}\nTgid:\t100\nPid:\t{thread.id}\nTracerPid:\t{tracer}",
    if is_init { "NStgid:\t100\t1" } else { "NStgid:\t100" },
    "VmSize:\t1 kB\nThreads:\t{thread_count}\nvoluntary_ctxt_switches:\t{sleeps}",
    "SigPnd:\t{hex(thread.pending)}\nShdPnd:\t{hex(process_pending)}\nSigBlk:\t{hex(thread.blocked)}",
    "SigIgn:\t{hex(thread.ignored)}\nSigCgt:\t{hex(thread.caught)}\n",
  ]
  lines.join("\n").into_bytes()
}

pub const ordinary_descriptor = "pos:\t0\nflags:\t02\n"

pub fn signal_descriptor(signals: SignalSet) -> List<u8> {
  "{ordinary_descriptor}sigmask:\t{hex(signals)}\n".into_bytes()
}
