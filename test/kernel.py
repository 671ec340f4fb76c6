#!/usr/bin/env python3
"""Checks the tool against Linux itself. For each signal setup, it takes the tool's forecast, sends
the signal for real, and compares what happens."""
import itertools
import os
import re
import signal
import subprocess
import sys

sys.dont_write_bytecode = True
from support import compile_c, section, settle, sigwho, thread_states, wait_until

OUTCOMES = {
    "continues the process": "continues",
    "kills the process": "kills",
    "kills the process with a core dump": "kills",
    "stops the process": "stops",
    "runs the handler": "handled",
    "is taken by sigwait": "accepted",
    "is read from a descriptor": "read",
    "is discarded": "discarded",
    "waits": "waits",
}


def what_happens(subject, number):
    os.kill(subject.pid, number)
    settle(subject.pid)
    if "T" in thread_states(subject.pid):
        return "stops"
    answer, _ = subject.communicate("\n", timeout=60)
    return "kills" if subject.returncode == -number else answer.strip()


def forecast_for(subject, number):
    """Returns the exit code, the report, its line of outcomes, and those outcomes."""
    code, report = sigwho("--for", "0s", "-s", int(number), "attach", subject.pid)
    line = section(report, f"Outcomes of {number.name}")[0].split("  ")[1]
    phrases = re.split(", or |, and then ", line.split(" [")[0])
    return code, report, line, {OUTCOMES[phrase] for phrase in phrases}


def check_stopped(subject, number, *setup):
    os.kill(subject.pid, signal.SIGSTOP)
    wait_until(lambda: thread_states(subject.pid) <= set("TZ"))
    _, report, _, forecast = forecast_for(subject, number)

    os.kill(subject.pid, number)
    settle(subject.pid)
    with open(f"/proc/{subject.pid}/status") as status:
        is_pending = int(re.search(r"ShdPnd:\t(\w+)", status.read())[1], 16) != 0
    actual = "continues" if "T" not in thread_states(subject.pid) else "waits" if is_pending else "discarded"
    context = f"stopped {number.name} {setup}: {actual}\n{report}"

    assert actual in forecast, context
    assert ("continues" in forecast) == (actual == "continues"), context


def check_running(subject, number, action, main, worker, descriptor):
    code, report, line, forecast = forecast_for(subject, number)
    actual = what_happens(subject, number)
    context = f"{number.name} {action} {main} {worker} {descriptor}: {actual}\n{report}"

    assert actual in forecast, context
    all_block = main.startswith("block") and worker == "block"
    assert ("[descriptor reliable]" in line) == (all_block and descriptor == "descriptor"), context

    # The tool warns of all that goes wrong, and is only sure of what does.
    is_harmed = actual in ("kills", "stops")
    is_missed = descriptor == "descriptor" and actual != "read"
    assert (code != 0) if is_harmed or is_missed else (code == 0 or worker == "sigwait"), context
    if "can kill" in report or "can stop" in report:
        assert is_harmed, context
    if is_harmed:
        assert re.search(r"(can|may) (kill|stop) the process", report), context


program = compile_c("test/subject.c")
cases = [(check_running, number) for number in [signal.SIGHUP, signal.SIGQUIT, signal.SIGCHLD, signal.SIGTSTP, signal.SIGRTMIN]]
cases += [(check_stopped, number) for number in [signal.SIGHUP, signal.SIGCONT]]
for (check, number), *setup in itertools.product(
    cases,
    ["default", "ignore", "handler"],
    ["block", "open", "block_exit", "open_exit"],
    ["block", "open", "sigwait", "sigwait_other"],
    ["descriptor", "none"],
):
    command = [program, str(int(number)), *setup]
    with subprocess.Popen(command, stdin=subprocess.PIPE, stdout=subprocess.PIPE, text=True) as subject:
        try:
            assert subject.stdout.readline() == "ready\n"
            settle(subject.pid)
            check(subject, number, *setup)
        finally:
            subject.kill()
