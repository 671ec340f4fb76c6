// These tests run the real main on a simulated machine, and change its /proc as time passes.
import exec
import tasks
import unix
import server/scenarios { CommandResult, read_file, run_command, start_command, write_file }
import ./fake_proc
import ./sample { Thread }
import ./signals { Signal }

const hup = SignalSet.of([1])
const gateway = Thread { id: 100, name: "gateway", blocked: hup }

fn set_thread(thread: Thread) {
  write_file("/proc/100/task/{thread.id}/status", fake_proc.status(thread))
}

// Runs a scene in which process 100 blocks SIGHUP and reads it from a descriptor.
fn with_gateway(scene: fn()) {
  scenarios.run(main, autostart: false, () => {
    write_file("/proc/100/stat", fake_proc.stat())
    write_file("/proc/100/task/100/fdinfo/3", fake_proc.signal_descriptor(hup))
    set_thread(gateway)
    scene()
  })
}

// Watches the gateway, makes a change after a second, and returns the exit code and the report.
fn watch_change(change: fn()) -> (Int, Text) {
  tool = start_command("--for 2s -i 100ms -o report attach 100")
  _ = tasks.sleep(1s)
  change()
  (tool.wait_for_exit(1m) else panic("it ends"), read_file("report") else panic("it reports"))
}

test "a sound process has no window" with scenarios {
  with_gateway(() => {
    ran = run_command("--for 1s attach 100")
    expect ran.exit_code == 0
    expect ran.stdout.contains("No dangerous window was seen for SIGHUP.")
    expect ran.stdout.contains("is read from a descriptor [descriptor reliable]")
    expect ran.stdout.contains("Outcomes of the other signals")
  })
}

test "a thread that appears with the wrong mask is named" with scenarios {
  with_gateway(() => {
    (code, text) = watch_change(() => set_thread(Thread { id: 101, name: "modbus" }))
    expect code == 1
    expect text.contains("Thread 101 (modbus) leaves it unblocked, with no handler: 1.")
    expect not text.contains("Thread 100")
  })
}

test "the watch ends with the process" with scenarios {
  with_gateway(() => {
    (code, text) = watch_change(() => write_file("/proc/100/stat", fake_proc.stat(state: "Z")))
    expect code == 0 and text.starts_with("Process 100 (gateway) had ended by 1.")
  })
}

// How many of the report's longest gaps include all of the time from 1.2s to 1.4s.
fn gaps_over_the_delay(report: Str) -> Int {
  (_, some(section)) = report.cut_text("The longest were:\n") else panic("it lists the gaps")
  section.lines().count(
    line => line.words().list() is [from, "to", to, _] and from <= "1.200s" and to >= "1.400s"
  )
}

test "an unsettled process is still watched, and the time counts as a gap" with scenarios {
  with_gateway(() => {
    (code, text) = watch_change(() => {
      set_thread(Thread { ..gateway, state: :exited })
      _ = tasks.sleep(500ms)
      set_thread(Thread { ..gateway, blocked: SignalSet {} })
    })

    expect text.starts_with("Process 100 (gateway) was watched for 2.")
    expect code == 1 and gaps_over_the_delay(text) == 1
  })
}

test "the gaps on both sides of a slow sample include the time that it took" with scenarios {
  with_gateway(() => {
    (_, text) = watch_change(() => {
      expect scenarios.main_host().edit_disk(disk => disk.stall("/proc/100/task/100/status"))
      _ = tasks.sleep(500ms)
      _ = scenarios.main_host().edit_disk(disk => disk.stall(none))
    })

    expect gaps_over_the_delay(text) == 2
  })
}

test "the time that a process ran before the watch is stated" with scenarios {
  with_gateway(() => {
    ticks = Process.read_clock(:since_boot) / 10_000_000
    write_file("/proc/100/stat", fake_proc.stat(ticks: ticks + 300))
    _ = tasks.sleep(10s)

    // The first sample adds a few hundredths of a second.
    expect run_command("--for 0s attach 100").stdout.contains("ran unseen for up to 7.0")
  })
}

test "a debugger is warned of" with scenarios {
  with_gateway(() => {
    expect not run_command("--for 0s attach 100").stdout.contains("debugger")
    write_file("/proc/100/task/100/status", fake_proc.status(gateway, tracer: 77))
    expect run_command("--for 0s attach 100").stdout
      .contains("In 1 sample, a debugger was attached")
  })
}

test "descriptors that can't be read are stated, and nothing is called safe" with scenarios {
  with_gateway(() => {
    scenarios.main_host().edit_disk(disk => { disk.denied = ["/proc/100/task/100/fdinfo"] })
    ran = run_command("--for 0s attach 100")
    expect ran.exit_code == 3 and ran.stdout.contains("In 1 sample, descriptors couldn't be read")
  })
}

test "a failure partway still gives a report" with scenarios {
  with_gateway(() => {
    (code, text) = watch_change(() => write_file("/proc/100/stat", "nonsense"))
    expect code == 2
    expect text.contains("until sampling failed") and text.contains("[descriptor reliable]")
  })
}

test "the tool reports when it's told to stop" with scenarios {
  with_gateway(() => {
    tool = start_command("-o report attach 100")
    _ = tasks.sleep(1s)
    tool.signal(each(:int, :term, :hup))
    expect tool.wait_for_exit(1m) == 0
    expect (read_file("report") else "").contains("until this tool was told to stop")
  })
}

test "the focus is on what the process expects, unless signals are chosen" with scenarios {
  with_gateway(() => {
    set_thread(Thread { ..gateway, caught: SignalSet.of([11, 15, 33]) })
    expect run_command("--for 0s attach 100").stdout.contains("seen for SIGHUP, SIGTERM.")

    ran = run_command("--for 0s -s usr1 -s 12 attach 100")
    expect ran.exit_code == 1 and ran.stdout.contains("SIGUSR1, SIGUSR2 can kill")
    expect not ran.stdout.contains("Outcomes of the other signals")
  })
}

test "what can't be told has its own exit code" with scenarios {
  with_gateway(() => {
    write_file("/proc/100/task/100/wchan", "do_sigtimedwait")
    expect run_command("--for 0s -s TERM attach 100").exit_code == 3
    set_thread(Thread { ..gateway, state: :exited })
    expect run_command("--for 0s attach 100").exit_code == 3
  })
}

const sigwait_line =
  "A thread was in sigwait. Name the signals that it waits for with -s, to see their windows.\n"

test "a thread in sigwait prevents the all-clear, unless signals are chosen" with scenarios {
  with_gateway(() => {
    write_file("/proc/100/task/100/wchan", "do_sigtimedwait")
    ran = run_command("--for 0s attach 100")
    expect ran.exit_code == 3 and ran.stdout.contains("seen for SIGHUP.\n{sigwait_line}\n")

    chosen = run_command("--for 0s -s HUP attach 100")
    expect chosen.exit_code == 0 and not chosen.stdout.contains(sigwait_line)
  })
}

test "a waiting thread counts unless it blocks all that a program can wait for" with scenarios {
  with_gateway(() => {
    signal: Signal = each(1..65)
    blocked = SignalSet { bits: ~SignalSet.of([9, 19, 32, 33, signal]).bits }
    set_thread(Thread { id: 101, name: "timer", blocked })
    write_file("/proc/100/task/101/wchan", "do_sigtimedwait")

    counts = signal is not 9 | 19 | 32 | 33
    ran = run_command("--for 0s attach 100")
    expect ran.stdout.contains(sigwait_line) == counts

    // The waiter can take SIGHUP from its descriptor.
    expect ran.exit_code == if signal == 1 { 1 } else if counts { 3 } else { 0 }
  })
}

test "a thread that was in sigwait is still told of after it leaves, or after a failure"
    with scenarios {
  with_gateway(() => {
    write_file("/proc/100/task/100/wchan", "do_sigtimedwait")
    does_fail = each(false, true)
    (code, text) = watch_change(() => {
      write_file("/proc/100/task/100/wchan", "do_poll")
      if does_fail { write_file("/proc/100/stat", "nonsense") }
    })

    expect text.contains(sigwait_line) and code == if does_fail { 2 } else { 3 }
  })
}

test "sigwait casts no doubt on a signal that it can't wait for" with scenarios {
  with_gateway(() => {
    write_file("/proc/100/task/100/wchan", "do_sigtimedwait")
    ran = run_command("--for 0s -s KILL -s STOP attach 100")
    expect ran.exit_code == 1 and not ran.stdout.contains("sigwait")
  })
}

test "a container's PID 1 can be killed if its main thread blocks the signal" with scenarios {
  (main_blocks, other_blocks, outcome, code) = each(
    (true, false, "kills the process", 1),
    (false, true, "is discarded", 0),
    (false, false, "is discarded", 0),
    (true, true, "waits", 0),
  )
  with_gateway(() => {
    write_file("/proc/100/task/100/fdinfo/3", fake_proc.ordinary_descriptor)
    for (id, blocks) in [(100, main_blocks), (7, other_blocks)] {
      thread = Thread { id, name: "t", blocked: if blocks { hup } else { SignalSet {} } }
      write_file("/proc/100/task/{id}/status", fake_proc.status(thread, is_init: true))
    }

    ran = run_command("--for 0s -s HUP attach 100")
    expect ran.exit_code == code and ran.stdout.contains("s  {outcome}\n")
    expect ran.stdout.contains("Thread 7 (t) leaves it unblocked") == (code == 1)
    expect not ran.stdout.contains("Thread 100")
  })
}

test "a stopped process reads no descriptor until SIGCONT continues it" with scenarios {
  with_gateway(() => {
    set_thread(Thread { ..gateway, state: :stopped })
    (signal, outcome) = each(
      ("HUP", "is read from a descriptor, or waits [descriptor reliable]"),
      ("CONT", "continues the process, and then is discarded"),
    )
    expect run_command("--for 0s -s {signal} attach 100").stdout.contains("s  {outcome}\n")
  })
}

test "a report that can't be saved is printed" with scenarios {
  with_gateway(() => {
    ran = run_command("--for 0s -o nowhere/report attach 100")
    expect ran.exit_code == 2 and ran.stdout.contains("Outcomes of SIGHUP")
    expect ran.stderr.contains("couldn't write the report")
  })
}

test "mistakes on the command line are refused" with scenarios {
  with_gateway(() => {
    expect run_command("attach 7")
      == CommandResult { exit_code: 2, stderr: "sigwho: there's no such process\n" }
    for arguments in [
      "attach 0",
      "-s RELOAD attach 100",
      "-i 0s attach 100",
      "--for=-1s attach 100",
    ] {
      ran = run_command(arguments)
      expect ran.exit_code == 2 and ran.stdout == ""
    }
  })
}

test "a program that can't be started is an error" with scenarios {
  with_gateway(() => {
    Exec.only_scripts = true
    Exec.register("notes.txt", exec.Script { runnable: false })
    expect run_command("run missing") == CommandResult {
      exit_code: 2,
      stderr: "sigwho: couldn't start the program: no such file or folder\n",
    }

    expect run_command("run notes.txt").stderr.contains("isn't a binary")
  })
}

test "a stopped program is warned of even if /proc has become unreadable" with scenarios {
  with_gateway(() => {
    Exec.register("gateway", exec.Script { steps: [:sleep(1h)] })
    Exec.pid.answer_next(100)
    set_thread(Thread { ..gateway, state: :stopped })
    tool = start_command("-o report run gateway")
    _ = tasks.sleep(1s)
    write_file("/proc/100/stat", "nonsense")
    expect tool.wait_for_exit(1m) == 2

    report = read_file("report") else panic("it reports")
    expect report.lines()[1].starts_with("Linux may send it SIGHUP")
  })
}

// The lines under "Expectations", without their indentation or times.
fn expectations_in(report: Str) -> List<Text> {
  (_, some(rest)) = report.cut_text("\nExpectations\n") else return []
  rest.cut_text("\n\n").0.lines().map(line => copy (line.cut_text("s  ").1 else line.trim()))
}

test "an expected signal counts as named with -s" with scenarios {
  with_gateway(() => {
    write_file("/proc/100/task/101/wchan", "do_sigtimedwait")
    set_thread(Thread { ..gateway, id: 101 })
    options = each("--expect HUP=descriptor", "-s hup --expect 1=descriptor")
    ran = run_command("--for 0s {options} attach 100")
    expect ran.exit_code == 0 and expectations_in(ran.stdout) == ["SIGHUP=descriptor: passed"]
    expect ran.stdout.contains(
      "\n\nNo dangerous window was seen for SIGHUP.\n\nOutcomes of SIGHUP\n"
    )
    expect not ran.stdout.contains("Outcomes of the other signals")
  })
}

test "several signals can be expected, beside others that are only followed" with scenarios {
  with_gateway(() => {
    options = "--for 0s --expect winch=ignored --expect SIGHUP=descriptor"
    expect run_command("{options} attach 100").exit_code == 0

    ran = run_command("{options} -s TERM attach 100")
    expect ran.exit_code == 1 and ran.stdout.contains("SIGTERM can kill")
    expect expectations_in(ran.stdout) == ["SIGHUP=descriptor: passed", "SIGWINCH=ignored: passed"]
  })
}

test "a signal may wait for a second, unless another time is given" with scenarios {
  (options, code) = each(
    ("--for 800ms", 3),
    ("--for 1200ms", 1),
    ("--for 1200ms --may-wait 2s", 3),
    ("--for 800ms --may-wait 0s", 1),
  )
  with_gateway(() => {
    write_file("/proc/100/task/100/fdinfo/3", fake_proc.ordinary_descriptor)
    expect run_command("--expect HUP=descriptor {options} attach 100").exit_code == code
  })
}

test "the grace excuses a program's start-up, and its exit with code 0" with scenarios {
  (grace, status, code, stretches) = each(
    ("--grace 2s", 0, 0, "passed, excused as start-up, excused as exit"),
    (
      "--grace 2s",
      7,
      1,
      "failed, excused as start-up, went wrong, Thread 100 (gateway) can take it., "
        + "The program didn't end cleanly.",
    ),
    (
      "--grace 700ms",
      0,
      1,
      "failed, went wrong, Thread 100 (gateway) can take it., excused as exit",
    ),
  )
  with_gateway(() => {
    Exec.register("gateway", exec.Script { steps: [:sleep(2400ms)], code: status })
    Exec.pid.answer_next(100)
    open = Thread { ..gateway, blocked: SignalSet {} }
    set_thread(open)
    tool = start_command("--expect HUP=descriptor {grace} -o report run gateway")
    for thread in [gateway, open] {
      _ = tasks.sleep(1s)
      set_thread(thread)
    }

    _ = tasks.sleep(500ms)
    write_file("/proc/100/stat", fake_proc.stat(state: "Z"))
    expect tool.wait_for_exit(1m) == code

    report = read_file("report") else panic("it reports")
    expect expectations_in(report).join(", ") == "SIGHUP=descriptor: {stretches}"
  })
}

test "a mistake in an expectation is refused, and nothing is started" with scenarios {
  (arguments, message) = each(
    ("--expect RELOAD=handler run gateway", "has to be a signal's name"),
    ("--expect =handler run gateway", "--expect"),
    ("--expect HUP=waits run gateway", "has to be one of"),
    ("--expect HUP= run gateway", "--expect"),
    ("--expect HUP run gateway", "--expect"),
    ("--expect USR1=handler --expect 10=ignored run gateway", "expected twice"),
    ("--expect HUP=handler --expect HUP=handler run gateway", "expected twice"),
    ("--expect HUP=handler --may-wait -1s run gateway", "--may-wait has to be a length of time"),
    ("--expect HUP=handler --grace=-1us run gateway", "--grace has to be a length of time"),
    ("--expect HUP=handler --grace 0s --for 0s attach 100", "--grace is only for run"),
    ("-s HUP --may-wait 1s run gateway", "--may-wait needs --expect"),
    ("-s HUP --grace 0s run gateway", "--grace needs --expect"),
  )
  with_gateway(() => {
    Exec.register("gateway", exec.Script {})
    ran = run_command(arguments)
    expect ran.exit_code == 2 and ran.stdout == "" and ran.stderr.contains(message)
    expect Exec.pid never called
  })
}

test "--short prints or saves the short report" with scenarios {
  with_gateway(() => {
    printed = run_command("--short --for 0s attach 100")
    expect run_command("--short --for 0s -o report attach 100") == CommandResult { exit_code: 0 }

    for report in [printed.stdout, read_file("report") else panic("it reports")] {
      (first_line, rest) = report.cut('\n')
      expect first_line.starts_with("Process 100 (gateway) was watched for ")
      expect rest == "\nNo dangerous window was seen for SIGHUP.\n\n1 sample.\n"
    }
  })
}

test "--short leaves each exit code as it is" with scenarios {
  (options, denied, code) = each<(Str, List<Text>, Int)>(
    ("", [], 0),
    ("-s TERM", [], 1),
    ("-o nowhere/report", [], 2),
    ("", ["/proc/100/task/100/fdinfo"], 3),
    ("--expect HUP=descriptor", [], 0),
    ("--expect HUP=handler", [], 1),
    ("--expect HUP=descriptor", ["/proc/100/task/100/fdinfo"], 3),
  )
  with_gateway(() => {
    scenarios.main_host().edit_disk(disk => { disk.denied = denied })
    expect run_command("--for 1s {options} attach 100").exit_code == code

    short = run_command("--short --for 1s {options} attach 100")
    expect short.exit_code == code and not short.stdout.contains("Outcomes")
    expect short.stdout.contains("descriptors couldn't be read") == not denied.is_empty()
  })
}
