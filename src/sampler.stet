// Takes samples of one process from /proc. Threads and descriptors may go at any point in a sample.
import io
import ./procfs { Stat, Status }
import ./sample { Descriptor, Sample }
import ./signals { Signal, SignalSet }

pub table Refusal | message: LogLine {
  no_process      | "there's no such process"
  only_a_thread   | "that's the ID of a thread, and not of a process"
  kernel_thread   | "that's a kernel thread"
}

Refusal is Shown {
  fn text(self) -> LogLine { @message }
}

pub type Reading =
  | seen(Sample)
  // The process changed under the sample, as when it's exiting, so there's nothing to trust.
  | unsettled
  | ended

// A thread that has been seen asleep in sigwait, with this mask. It has that mask on its way in and
// out too, when it isn't asleep. `awake` is from the first of the latest samples to find it so.
data Waiter { mask: SignalSet, awake: Progress? = none }
data Progress { sleeps: Int, cpu_time: Duration }

// Going in or out of sigwait takes microseconds, but Linux may round those up to a tick of 10ms.
const sure_work = 20ms

pub type Sampler {
  pub readonly process_id: Int,
  pub readonly name: Text,
  pub readonly started: Duration,    // after boot
  known: Map<Int, Waiter?> = Map(),  // the threads of the last sample
}

pub fn Sampler.open(process_id: Int) -> Sampler {
  stat = read_stat(process_id) else fail Refusal.no_process
  if stat.is_kernel_thread { fail Refusal.kernel_thread }
  status = read_status(process_id, process_id) else fail Refusal.no_process
  if status.process_id != process_id { fail Refusal.only_a_thread }
  Sampler { process_id, name: stat.name, started: stat.started }
}

pub fn Sampler.next(edit self) -> Reading {
  sample = @read_sample()

  // This comes last, so that nothing is kept from another process that has taken over the ID.
  stat = read_stat(@process_id) else return :ended
  if stat.started != @started or stat.has_ended { return :ended }
  @name = stat.name
  :seen(sample else return :unsettled)
}

pub fn Sampler.is_alive_in(self, process_group: Int) -> Bool {
  read_stat(@process_id)?.process_group == process_group and @find_live_thread() is not none
}

pub fn has_terminal(process_id: Int) -> Bool { read_stat(process_id)?.has_terminal == true }

fn Sampler.read_sample(edit self) -> Sample? {
  // An exited thread lists no descriptors, so they're read through one that's alive before and
  // after. They're read before the masks because a program blocks a signal before it opens a
  // descriptor for it, and an older mask would make that look unreliable.
  witness = try @find_live_thread()
  descriptors = read_descriptors(@process_id, witness)

  var statuses = List<Status>(), known = Map<Int, Waiter?>()
  for id in @thread_ids() {
    var status = read_status(@process_id, id) else continue
    if status.thread.state == :exited and id != @process_id { continue }

    var waiter = @last_waiter(id)
    if status.thread.state == :active {
      waiter = @waiter_now(status, waiter)
      if waiter?.mask == status.thread.blocked { status.thread.state = :in_sigwait }
    }

    known[id] = waiter
    statuses.push(status)
  }

  sample = combine(statuses, descriptors)
  threads = sample.threads
  if not threads.any(thread => thread.id == witness and thread.state != :exited) { return none }
  @known = known
  sample
}

fn combine(statuses: [Status], take descriptors: List<Descriptor>?) -> Sample {
  // Each thread keeps its own pending signals, and the process gets just the shared ones.
  claim result.threads == statuses.map(status => status.thread)
  claim every signal: Signal {
    result.process_pending.has(signal)
      == any status in statuses { status.process_pending.has(signal) }
  }

  claim result.is_traced == any status in statuses { status.is_traced }

  var process_pending = SignalSet {}
  for status in statuses {
    process_pending = process_pending.union(status.process_pending)
  }

  Sample {
    threads: statuses.map(status => status.thread),
    process_pending,
    descriptors,
    is_traced: statuses.any(status => status.is_traced),
    has_missed_threads: statuses.any(status => status.thread_count > statuses.size),
  }
}

fn Sampler.find_live_thread(self) -> Int? {
  if is_alive(@process_id, @process_id) { return @process_id }
  for id in @thread_ids() {
    if is_alive(@process_id, id) { return id }
  }

  none
}

// A listing can skip live threads if others exit meanwhile, so the known ones are always included.
fn Sampler.thread_ids(self) -> List<Int> {
  claim if succeeds {
    every id, _ in @known { result.has(id) }
  }

  folder: Path = "/proc/{@process_id}/task"
  names = io.list_names(folder) catch e {
    fail_unless_gone(folder, e)
    []
  }

  var ids = names.filter_map(name => name.to_int()) + @known.keys()
  ids.sort()
  ids.dedup()
  ids
}

fn Sampler.last_waiter(self, id: Int) -> Waiter? { try @known.get(id) }

// Returns none for a thread that hasn't been seen in sigwait, or has since been seen elsewhere with
// the same mask.
fn Sampler.waiter_now(self, status: Status, before: Waiter?) -> Waiter? {
  if status.is_running { return @awake_waiter(status, try before) }

  mask = status.thread.blocked
  place = sleeping_place(@process_id, status.thread.id) else return before
  by_place = place.contains("sigtimedwait")
  if by_place == (before?.mask == mask) or not @is_unchanged(status) { return before }
  if by_place { Waiter { mask } } else { none }
}

// A thread that does real work with sigwait's mask, and doesn't sleep, has that mask as its own.
fn Sampler.awake_waiter(self, status: Status, before: Waiter) -> Waiter? {
  if status.thread.blocked != before.mask { return Waiter { mask: before.mask } }

  cpu_time = read_cpu_time(@process_id, status.thread.id) else return before
  if before.awake is some(awake) and awake.sleeps == status.sleeps {
    is_at_work = cpu_time - awake.cpu_time >= sure_work and @is_unchanged(status)
    return if is_at_work { none } else { before }
  }

  Waiter { ..before, awake: Progress { sleeps: status.sleeps, cpu_time } }
}

// What's read after a mask only goes with it if the thread is still in the same sleep, or awake.
fn Sampler.is_unchanged(self, before: Status) -> Bool {
  now = read_status(@process_id, before.thread.id) else return false
  now.is_running == before.is_running
    and now.sleeps == before.sleeps
    and now.thread.blocked == before.thread.blocked
}

// The kernel function that the thread is asleep in. Returns none if it's awake, or if the kernel
// won't say, and then the thread is judged by its mask.
fn sleeping_place(process_id: Int, id: Int) -> List<u8>? {
  place = io.read("/proc/{process_id}/task/{id}/wchan") catch _ { return none }
  if place == "0".bytes { none } else { place }
}

// Returns none unless all of the descriptors that are still open could be read.
fn read_descriptors(process_id: Int, id: Int) -> List<Descriptor>? {
  folder: Path = "/proc/{process_id}/task/{id}/fdinfo"
  names = io.list_names(folder) catch _ { return none }

  var descriptors = List<Descriptor>()
  for number in names.filter_map(name => name.to_int()) {
    file = read_unless_gone("{folder}/{number}") catch _ { return none }
    signals = procfs.parse_descriptor(file else continue) else continue
    descriptors.push(Descriptor { number, signals })
  }

  descriptors
}

fn is_alive(process_id: Int, id: Int) -> Bool {
  read_status(process_id, id) is some(status) and status.thread.state != :exited
}

fn read_status(process_id: Int, id: Int) -> Status? {
  procfs.parse_status(try read_unless_gone("/proc/{process_id}/task/{id}/status"))
}

fn read_stat(process_id: Int) -> Stat? {
  procfs.parse_stat(try read_unless_gone("/proc/{process_id}/stat"))
}

fn read_cpu_time(process_id: Int, id: Int) -> Duration? {
  procfs.parse_stat(try read_unless_gone("/proc/{process_id}/task/{id}/stat")).cpu_time
}

fn read_unless_gone(path: Path) -> List<u8>? {
  io.read(path) catch e {
    fail_unless_gone(path, e)
    return none
  }
}

// If a thread goes while its file is open, the read fails with ESRCH, which isn't `:missing`.
fn fail_unless_gone(path: Path, failure: io.Error) {
  if failure.reason != :missing and io.exists(path) { fail failure }
}
