const status = """
  Name:\tmodbus: poll
  Umask:\t0022
  State:\tS (sleeping)
  Tgid:\t2214
  Pid:\t2216
  PPid:\t2112
  TracerPid:\t0
  Groups:\t
  NStgid:\t2214
  VmSize:\t    3060 kB
  CoreDumping:\t0
  Threads:\t3
  SigQ:\t2/96335
  SigPnd:\t0000000000000200
  ShdPnd:\t0000000000000001
  SigBlk:\t8000000000000201
  SigIgn:\t0000000000001000
  SigCgt:\t0000000000004000
  voluntary_ctxt_switches:\t12

  """

fn changed(from: Str, to: Str) -> Status { parse_status(status.replace(from, to)) }

test "each mask goes to its own field" {
  expect parse_status(status) == Status {
    thread: Thread {
      id: 2216,
      name: "modbus: poll",
      blocked: SignalSet.of([1, 10, 64]),
      pending: SignalSet.of([10]),
      caught: SignalSet.of([15]),
      ignored: SignalSet.of([13]),
    },
    process_id: 2214,
    process_pending: SignalSet.of([1]),
    thread_count: 3,
    is_traced: false,
    is_running: false,
    sleeps: 12,
  }
}

test "a thread that's on its way out counts as exited" {
  expect changed("S (sleeping)", "Z (zombie)").thread.state == :exited
  expect changed("VmSize:\t    3060 kB\n", "").thread.state == :exited
  expect changed("Threads:\t3", "Threads:\t0").thread.state == :exited
  expect changed("SigPnd:\t0000000000000200", "SigPnd:\t0000000000000100").thread.state == :exited
  expect changed("CoreDumping:\t0", "CoreDumping:\t1").thread.state == :exited
}

expect changed("S (sleeping)", "T (stopped)").thread.state == :stopped
expect changed("S (sleeping)", "t (tracing stop)").thread.state == :held
expect changed("S (sleeping)", "R (running)").is_running
expect changed("TracerPid:\t0", "TracerPid:\t77").is_traced

test "only the main thread leads a PID 1, whether it's seen from outside its container or inside" {
  leader = status.replace("\nPid:\t2216", "\nPid:\t2214")
  expect parse_status(leader.replace("NStgid:\t2214", "NStgid:\t2214\t1")).thread.leads_init
  expect parse_status(leader.replace("NStgid:\t2214\n", "").replace("2214", "1")).thread.leads_init
  expect not parse_status(leader.replace("NStgid:\t2214", "NStgid:\t2214\t11")).thread.leads_init
  expect not changed("NStgid:\t2214", "NStgid:\t2214\t1").thread.leads_init
}

test "a mask that's missing or damaged isn't taken to be empty" {
  expect changed("SigBlk:\t8000000000000201\n", "") fails BadField { name: "SigBlk" }
  expect changed("8000000000000201", each("", "201", "800000000000020g")) fails BadField {
    name: "SigBlk",
  }
}

test "a thread's name can't pass for a field" {
  expect changed("modbus: poll", "SigBlk:\t0").thread.blocked == SignalSet.of([1, 10, 64])
  expect parse_status(status.bytes.replace("modbus: ", [0xff])).thread.name == "\u{fffd}poll"
}

expect parse_descriptor("pos:\t0\nflags:\t02\nino:\t9\nsigmask:\t0000000000004001\n")
  == SignalSet.of([1, 15])

expect parse_descriptor("pos:\t0\nflags:\t02\nino:\t9\n") is none

const stat = "7 (a) Z (b) S 1 7 7 0 -1 4194560 90 0 0 0 3 4 50 60 20 0 1 0 1234 3133440 400\n"

test "stat is read from the end of the name" {
  expect parse_stat(stat) == Stat {
    name: "a) Z (b",
    started: 12.34s,
    cpu_time: 70ms,
    process_group: 7,
    has_terminal: false,
    is_kernel_thread: false,
    has_ended: false,
  }

  expect parse_stat(stat.replace("4194560", "2129984")).is_kernel_thread

  in_job = parse_stat(stat.replace("1 7 7 0 -1", "1 6 5 34816 4"))
  expect in_job.process_group == 6 and in_job.has_terminal
}

test "a process hasn't ended while its exited main thread has company" {
  zombie = stat.replace(") S", ") Z")
  expect parse_stat(zombie).has_ended
  expect not parse_stat(zombie.replace("20 0 1 0", "20 0 2 0")).has_ended
}

test "damaged files never cause a panic" (position: u16, byte: u8?) {
  var file = copy each(status, stat).bytes
  at = Int(position) % file.size
  if byte is some(other) { file[at] = other } else { file.truncate(at) }
  _ = parse_status(file) catch _ {}
  _ = parse_stat(file) catch _ {}
}
