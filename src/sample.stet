// What was seen of a process in one pass over its threads.
import ./signals { Signal, SignalSet }

pub type ThreadState =
  | active
  // While a thread is in sigwait, its mask leaves out the signals that it's waiting for.
  | in_sigwait
  // Paused by job control, until a SIGCONT.
  | stopped
  // Paused by a debugger, which alone can let it go.
  | held
  // Only the main thread is ever seen like this, since it lingers until the others have gone.
  | exited

// The handlers belong to the whole process, but each thread keeps the copy that was read in the
// same instant as its mask. Pairing a later mask with earlier handlers could show a danger that
// never existed.
pub data Thread {
  id: Int,
  name: Text,
  state: ThreadState = :active,
  blocked: SignalSet = SignalSet {},
  pending: SignalSet = SignalSet {},  // for this thread alone
  caught: SignalSet = SignalSet {},
  ignored: SignalSet = SignalSet {},
  leads_init: Bool = false,  // whether it's the main thread of a PID 1, as in a container
}

// A signalfd, and the signals that it reads.
pub data Descriptor { number: Int, signals: SignalSet }

pub data Sample {
  threads: List<Thread>,
  process_pending: SignalSet = SignalSet {},
  descriptors: List<Descriptor>? = [],  // none if this user may not read them
  is_traced: Bool = false,
  has_missed_threads: Bool = false,  // whether threads came or went while it was being taken
}

pub fn Sample.has_descriptor(self, signal: Signal) -> Bool {
  @descriptors is some(all) and all.any(descriptor => descriptor.signals.has(signal))
}
