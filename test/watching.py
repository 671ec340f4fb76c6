#!/usr/bin/env python3
"""Watches real processes as they change."""
import contextlib
import os
import re
import shutil
import signal
import subprocess
import sys
import time

sys.dont_write_bytecode = True
from support import PROGRAM, compile_c, section, settle, sigwho, thread_states, wait_until

SIGWAIT_LINE = "A thread was in sigwait. Name the signals that it waits for with -s, to see their windows."
DEATH_LINE = "SIGHUP killed the process, though no window was open for it at the last sample."


def without_times(lines):
    return [line.split("  ")[1] for line in lines if "  " in line]


@contextlib.contextmanager
def running(*command):
    """Runs a program, from when it prints a line."""
    with subprocess.Popen(command, stdin=subprocess.PIPE, stdout=subprocess.PIPE) as process:
        try:
            assert process.stdout.readline()
            yield process.pid
        finally:
            process.kill()


def the_demo_tells_its_story():
    code, report = sigwho("-s", "HUP", "run", compile_c("demo/gateway.c"), 1000)
    assert code == 1, report
    assert without_times(section(report, "Outcomes of SIGHUP")) == [
        "kills the process",
        "waits",
        "is read from a descriptor [descriptor reliable]",
        "kills the process, or is read from a descriptor [descriptor not reliable]",
        "is read from a descriptor [descriptor reliable]",
    ], report
    assert re.findall(r"Thread \d+ \((.*)\) leaves", report) == ["gateway", "modbus-poll"], report


def pending_signals_are_kept_apart():
    script = """
import os, signal, threading
signal.pthread_sigmask(signal.SIG_BLOCK, [signal.SIGHUP, signal.SIGUSR1])
os.kill(os.getpid(), signal.SIGHUP)
signal.pthread_kill(threading.get_ident(), signal.SIGUSR1)
print(flush=True)
input()
"""
    with running(sys.executable, "-c", script) as pid:
        _, report = sigwho("--for", "0s", "attach", pid)
    assert without_times(section(report, "Pending for the whole process")) == ["SIGHUP"], report
    [for_thread] = without_times(section(report, "Pending for one thread"))
    assert for_thread.startswith(f"SIGUSR1 for thread {pid} "), report


def a_stopped_process_is_left_stopped():
    with running(compile_c("test/subject.c"), "1", "default", "open", "block", "none") as pid:
        os.kill(pid, signal.SIGSTOP)
        wait_until(lambda: thread_states(pid) == {"T"})
        _, report = sigwho("--for", "50ms", "-s", "HUP", "attach", pid)
        assert thread_states(pid) == {"T"}
    assert without_times(section(report, "Outcomes of SIGHUP")) == ["kills the process, or waits"], report


def passing_threads_raise_no_false_alarm():
    with running(compile_c("test/crowd.c"), "churn") as pid:
        code, report = sigwho("--for", "3s", "-i", "1ms", "-s", "HUP", "attach", pid)
    assert code == 0, report
    outcomes = without_times(section(report, "Outcomes of SIGHUP"))
    assert outcomes == ["is read from a descriptor [descriptor reliable]"], report


def a_busy_sigwait_raises_no_false_alarm():
    with running(compile_c("test/crowd.c"), "sigwait") as pid:
        settle(pid)
        _, report = sigwho("--for", "5s", "-i", "1ms", "-s", "HUP", "attach", pid)
    assert "is taken by sigwait" in report and "can kill" not in report, report[:2000]


def a_thread_that_has_left_sigwait_is_blamed():
    with running(compile_c("test/crowd.c"), "lapse") as pid:
        settle(pid)
        _, report = sigwho("--for", "4s", "-s", "HUP", "attach", pid)
    assert "is taken by sigwait" in report and "can kill" in report, report


def a_gateway_in_sigwait_gets_no_all_clear():
    with running(compile_c("test/sigwaiter.c"), "gateway") as pid:
        settle(pid)
        code, report = sigwho("--for", "200ms", "attach", pid)
        assert code == 3 and f"No dangerous window was seen for SIGHUP.\n{SIGWAIT_LINE}\n\n" in report, report

        code, report = sigwho("--for", "200ms", "-s", "USR1", "attach", pid)
        assert code == 1 and SIGWAIT_LINE not in report, report
        assert re.search(r"SIGUSR1 can kill the process.*\n.*\n +Thread \d+ \(modbus-poll\)", report), report


def the_c_librarys_timer_thread_raises_no_doubt():
    with running(compile_c("test/sigwaiter.c"), "timer") as pid:
        settle(pid)
        code, report = sigwho("--for", "200ms", "attach", pid)
    assert "is taken by sigwait" in report, report
    assert code == 0 and SIGWAIT_LINE not in report, report


def a_death_that_no_window_explains_is_told():
    # Samples are few and fall between the phases, so that none lands in the instant before the death.
    run = ["-s", "HUP", "-i", "400ms", "run", compile_c("test/victim.c")]
    ran = subprocess.run(["nohup", PROGRAM, *run, "raise", "1000"], stdout=subprocess.PIPE, text=True)
    assert f"No dangerous window was seen for SIGHUP.\n{DEATH_LINE}\n\n" in ran.stdout, ran
    assert ran.returncode == 3, ran

    code, report = sigwho(*run, "unblock", 1100)
    windows = section(report, "Dangerous windows")
    assert code == 1 and windows[0].startswith("SIGHUP can kill") and windows[-1] == DEATH_LINE, report


def one_bad_thread_is_found_in_a_crowd():
    with running(compile_c("test/crowd.c"), "2000") as pid:
        settle(pid)
        code, report = sigwho("--for", "1s", "attach", pid)
    assert code == 1, report
    assert re.findall(r"Thread \d+ \((.*)\) leaves", report) == ["careless"], report


def the_time_before_the_watch_is_stated():
    before = time.monotonic()
    with running("sh", "-c", "echo; read line") as pid:
        time.sleep(1.1)
        _, report = sigwho("--for", "0s", "attach", pid)
    unseen = float(re.search(r"ran unseen for up to ([\d.]+)s", report)[1])
    # Linux rounds a process's start down to a tick of 10 ms.
    assert 1.1 <= unseen <= time.monotonic() - before + 0.02, report


def no_signal_is_sent():
    if not shutil.which("strace") or subprocess.run(["strace", "-o", os.devnull, "true"]).returncode:
        return print("strace can't run here, so the tool's system calls weren't checked")
    calls = "kill,tkill,tgkill,rt_sigqueueinfo,rt_tgsigqueueinfo,pidfd_send_signal,ptrace"
    with running("sh", "-c", "echo; read line") as pid:
        for command in (["attach", str(pid)], ["run", "sleep", "1"]):
            tool = [PROGRAM, "--for", "100ms", *command]
            ran = subprocess.run(["strace", "-qq", "-o", "calls", "-e", calls, "-e", "signal=none", *tool], stdout=subprocess.PIPE)
            assert b"left running" in ran.stdout, ran
            with open("calls") as made:
                assert made.read() == ""


signal.signal(signal.SIGHUP, signal.SIG_DFL)  # in case this script is under nohup
the_demo_tells_its_story()
pending_signals_are_kept_apart()
a_stopped_process_is_left_stopped()
passing_threads_raise_no_false_alarm()
a_busy_sigwait_raises_no_false_alarm()
a_thread_that_has_left_sigwait_is_blamed()
a_gateway_in_sigwait_gets_no_all_clear()
the_c_librarys_timer_thread_raises_no_doubt()
a_death_that_no_window_explains_is_told()
one_bad_thread_is_found_in_a_crowd()
the_time_before_the_watch_is_stated()
no_signal_is_sent()
