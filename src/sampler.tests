import system { FakeDisk }
import ./fake_proc
import ./sample { Thread }

const hup = SignalSet.of([1])
const usr1 = SignalSet.of([10])
const main_thread = Thread { id: 100, name: "gateway", blocked: hup }
const worker = Thread { id: 101, name: "worker", pending: usr1 }

fn disk() -> FakeDisk {
  var fake = FakeDisk.new()
  fake.files["/proc/100/stat"] = fake_proc.stat()
  for thread in [main_thread, worker] {
    folder = "/proc/100/task/{thread.id}"
    fake.files["{folder}/status"] = fake_proc.status(thread, hup, 2)
    fake.files["{folder}/fdinfo/0"] = fake_proc.ordinary_descriptor.bytes
    fake.files["{folder}/fdinfo/3"] = fake_proc.signal_descriptor(hup)
  }

  fake
}

with Fs, Disk, FileInfo, FileControl = disk()

fn set_thread(thread: Thread) {
  Fs.files["/proc/100/task/{thread.id}/status"] = fake_proc.status(thread, hup, 2)
}

fn sample_of(edit sampler: Sampler) -> Sample {
  :seen(sample) = sampler.next() else panic("the process is settled")
  sample
}

fn one_sample() -> Sample {
  var sampler = Sampler.open(100)
  sample_of(edit sampler)
}

test "a sample has every thread and signal descriptor" {
  expect one_sample() == Sample {
    threads: [main_thread, worker],
    process_pending: hup,
    descriptors: [Descriptor { number: 3, signals: hup }],
  }
}

test "only a user process can be opened" {
  expect Sampler.open(99) fails Refusal.no_process

  Fs.files["/proc/101/stat"] = fake_proc.stat()
  Fs.files["/proc/101/task/101/status"] = fake_proc.status(worker)
  expect Sampler.open(101) fails Refusal.only_a_thread

  Fs.files["/proc/100/stat"] = fake_proc.stat(flags: 0x20_0000)
  expect Sampler.open(100) fails Refusal.kernel_thread
}

test "a process has ended once it's a zombie, or its ID is reused or gone" {
  var sampler = Sampler.open(100)
  Fs.files["/proc/100/stat"] = each(fake_proc.stat(state: "Z"), fake_proc.stat(ticks: 5))
  expect sampler.next() == :ended
  io.remove_tree("/proc/100")
  expect sampler.next() == :ended
}

test "a thread that goes during a sample is left out, and the sample says so" {
  if each(true, false) {
    io.remove("/proc/100/task/101/status")
  } else {
    set_thread(Thread { ..worker, state: :exited })
  }

  sample = one_sample()
  expect sample.threads == [main_thread] and sample.has_missed_threads
}

test "a known thread that a listing skips is still sampled, even if it's stopped" {
  thread = each(worker, Thread { ..worker, state: :stopped })
  set_thread(thread)
  var sampler = Sampler.open(100)
  whole = sample_of(edit sampler)
  expect whole.threads == [main_thread, thread]

  // A sample lists the descriptors, and then the threads.
  for _ in 0..2 {
    Fs.list.answer_next(:ok(["0", "3"]))
    Fs.list.answer_next(:ok(["100"]))
    expect sample_of(edit sampler) == whole
  }
}

test "a new thread that a listing skips is reported as missed" {
  Fs.list.answer_next(:ok(["0", "3"]))
  Fs.list.answer_next(:ok(["100"]))
  sample = one_sample()
  expect sample.threads == [main_thread] and sample.has_missed_threads
}

test "a debugger on any one thread is noticed" {
  thread = each(main_thread, worker)
  Fs.files["/proc/100/task/{thread.id}/status"] = fake_proc.status(thread, hup, 2, tracer: 77)
  expect one_sample().is_traced
}

test "a signal pending for the process is kept, whichever thread's file showed it" {
  thread = each(main_thread, worker)
  Fs.files["/proc/100/task/{thread.id}/status"] = fake_proc.status(thread, SignalSet.of([15]), 2)
  sample = one_sample()
  expect sample.process_pending.list() == [1, 15] and sample.threads == [main_thread, worker]
}

test "a thread that can't be read isn't taken to have gone" {
  Fs.denied = ["/proc/100/task/101/status"]
  expect one_sample() fails io.Error { reason: :denied, .. }
}

test "descriptors that can't be read are unknown" {
  Fs.denied = [each("/proc/100/task/100/fdinfo", "/proc/100/task/100/fdinfo/0")]
  expect one_sample().descriptors is none
}

test "a descriptor that's closed during a sample doesn't hide the later ones" {
  Fs.list.answer_next(:ok(["0", "2", "3"]))
  expect one_sample().descriptors == [Descriptor { number: 3, signals: hup }]
}

test "descriptors are read through a live thread" {
  exited = Thread { ..main_thread, state: :exited }
  set_thread(exited)
  io.remove("/proc/100/task/100/fdinfo/3")
  sample = one_sample()
  expect sample.threads == [exited, worker] and sample.has_descriptor(1)

  set_thread(Thread { ..worker, state: :exited })
  var sampler = Sampler.open(100)
  expect sampler.next() == :unsettled
}

test "a sample is dropped if the thread that gave its descriptors exits meanwhile" {
  var sampler = Sampler.open(100)
  set_thread(Thread { ..main_thread, state: :exited })
  Fs.read.answer_next(:ok(fake_proc.status(main_thread)))
  expect sampler.next() == :unsettled
}

fn worker_state(edit sampler: Sampler, blocked: SignalSet, place: Str) -> sample.ThreadState {
  set_thread(Thread { ..worker, blocked })
  Fs.files["/proc/100/task/101/wchan"] = place.bytes
  sample_of(edit sampler).threads[1].state
}

test "a thread is still in sigwait if it's awake with the mask that it had there" {
  var sampler = Sampler.open(100)
  expect worker_state(edit sampler, usr1, "0") == :active
  expect worker_state(edit sampler, usr1, "do_sigtimedwait.isra.0") == :in_sigwait
  expect worker_state(edit sampler, usr1.union(hup), "0") == :active
  expect worker_state(edit sampler, usr1, "0") == :in_sigwait
  expect worker_state(edit sampler, usr1, "do_poll") == :active
}

test "a sleep in sigwait doesn't excuse a mask that was read before it" {
  sampler = Sampler.open(100)
  Fs.files["/proc/100/task/101/wchan"] = "do_sigtimedwait".bytes
  now = procfs.parse_status(fake_proc.status(worker))
  expect sampler.waiter_now(now, none) == Waiter { mask: worker.blocked }

  earlier = each(
    Status { ..now, sleeps: now.sleeps - 1 },
    Status { ..now, is_running: true },
    Status { ..now, thread: Thread { ..worker, blocked: hup } },
  )
  expect sampler.waiter_now(earlier, none) is none
}

// What /proc shows of the worker. `place` is where it's asleep, or none if it's awake.
data Showing { blocked: SignalSet, place: Text? = none, sleeps: Int = 0, cpu_ticks: Int = 0 }

fn is_seen_in_sigwait(edit sampler: Sampler, now: Showing) -> Bool {
  folder = "/proc/100/task/101"
  Fs.files["{folder}/stat"] = fake_proc.stat(cpu_ticks: now.cpu_ticks)
  Fs.files["{folder}/wchan"] = (now.place else "0").bytes
  Fs.files["{folder}/status"] = fake_proc.status(
    Thread { ..worker, blocked: now.blocked },
    is_running: now.place is none,
    sleeps: now.sleeps,
  )
  sample_of(edit sampler).threads[1].state == :in_sigwait
}

test "a thread that leaves sigwait and works with the same mask is no longer excused" {
  var sampler = Sampler.open(100)
  expect is_seen_in_sigwait(edit sampler, Showing { blocked: usr1, place: "do_sigtimedwait" })
  expect is_seen_in_sigwait(edit sampler, Showing { blocked: usr1 })
  expect not is_seen_in_sigwait(edit sampler, Showing { blocked: usr1, cpu_ticks: 2 })
}

test "work that was done after a mask was read doesn't count against that mask" {
  var sampler = Sampler.open(100)
  expect is_seen_in_sigwait(edit sampler, Showing { blocked: usr1, place: "do_sigtimedwait" })
  expect is_seen_in_sigwait(edit sampler, Showing { blocked: usr1 })
  waking = read_status(100, 101) else panic("it's there")

  Fs.files["/proc/100/task/101/stat"] = fake_proc.stat(cpu_ticks: 5)
  expect sampler.waiter_now(waking, sampler.last_waiter(101)) is none
  set_thread(Thread { ..worker, blocked: hup })
  expect sampler.waiter_now(waking, sampler.last_waiter(101)) is not none
}

// What a thread really does. Each gives it the same mask, apart from `works_safely`.
type Activity =
  | waits
  // It's on its way into sigwait or out of it, and is kept off the processor for two samples.
  | lingers
  | sleeps_elsewhere
  | works_exposed
  | works_safely

test "a thread is in sigwait until its sleep or its work shows that it isn't" (
  life: List<Activity>,
) {
  var sampler = Sampler.open(100), sleeps = 0, cpu_ticks = 0
  var is_known_waiter = false, previous: Activity? = none
  for activity in life {
    match activity {
      :waits | :sleeps_elsewhere => {
        sleeps += 1
        is_known_waiter = activity == :waits
        place = if is_known_waiter { "do_sigtimedwait" } else { "do_poll" }
        expect is_known_waiter
          == is_seen_in_sigwait(edit sampler, Showing { blocked: usr1, place, sleeps, cpu_ticks })
      }

      :lingers => {
        // It has worked and slept since the last sample, unless that one found it at work.
        if previous != :works_safely { sleeps += 1 }
        cpu_ticks += 5
        for _ in 0..2 {
          expect is_known_waiter
            == is_seen_in_sigwait(edit sampler, Showing { blocked: usr1, sleeps, cpu_ticks })
        }
      }

      :works_exposed => {
        // One sample can't tell this from lingering, but the next can.
        _ = is_seen_in_sigwait(edit sampler, Showing { blocked: usr1, sleeps, cpu_ticks })
        for _ in 0..2 {
          cpu_ticks += 5
          expect not is_seen_in_sigwait(edit sampler, Showing { blocked: usr1, sleeps, cpu_ticks })
        }

        is_known_waiter = false
      }

      :works_safely => {
        cpu_ticks += 5
        expect not is_seen_in_sigwait(edit sampler, Showing { blocked: hup, sleeps, cpu_ticks })
      }
    }

    previous = activity
  }
}
