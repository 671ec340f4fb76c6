#!/usr/bin/env python3
"""Checks the tool against Linux itself. For each signal setup, it takes the tool's forecast, sends
the signal for real, and compares what happens."""
import itertools
import os
import re
import signal
import subprocess
import sys

sys.dont_write_bytecode = True
from support import compile_c, section, settle, sigwho, thread_states

OUTCOMES = {
    "kills the process": "kills",
    "kills the process with a core dump": "kills",
    "stops the process": "stops",
    "runs the handler": "handled",
    "is taken by sigwait": "accepted",
    "is read from a descriptor": "read",
    "is discarded": "discarded",
    "waits": "waits",
}


def what_happens(subject, number):
    os.kill(subject.pid, number)
    settle(subject.pid)
    if "T" in thread_states(subject.pid):
        return "stops"
    answer, _ = subject.communicate("\n", timeout=60)
    return "kills" if subject.returncode == -number else answer.strip()


def check(subject, number, action, main, worker, descriptor):
    assert subject.stdout.readline() == "ready\n"
    settle(subject.pid)
    code, report = sigwho("--for", "0s", "-s", int(number), "attach", subject.pid)
    line = section(report, f"Outcomes of {number.name}")[0].split("  ")[1]
    forecast = {OUTCOMES[phrase] for phrase in line.split(" [")[0].split(", or ")}
    actual = what_happens(subject, number)
    context = f"{number.name} {action} {main} {worker} {descriptor}: {actual}\n{report}"

    assert actual in forecast, context
    all_block = main.startswith("block") and worker == "block"
    assert ("[descriptor reliable]" in line) == (all_block and descriptor == "descriptor"), context

    # The tool warns of all that goes wrong, and is only sure of what does.
    is_harmed = actual in ("kills", "stops")
    is_missed = descriptor == "descriptor" and actual != "read"
    assert (code != 0) if is_harmed or is_missed else (code == 0 or worker == "sigwait"), context
    if "can kill" in report or "can stop" in report:
        assert is_harmed, context
    if is_harmed:
        assert re.search(r"(can|may) (kill|stop) the process", report), context


program = compile_c("test/subject.c")
for number, *setup in itertools.product(
    [signal.SIGHUP, signal.SIGQUIT, signal.SIGCHLD, signal.SIGTSTP, signal.SIGRTMIN],
    ["default", "ignore", "handler"],
    ["block", "open", "block_exit", "open_exit"],
    ["block", "open", "sigwait", "sigwait_other"],
    ["descriptor", "none"],
):
    command = [program, str(int(number)), *setup]
    with subprocess.Popen(command, stdin=subprocess.PIPE, stdout=subprocess.PIPE, text=True) as subject:
        try:
            check(subject, number, *setup)
        finally:
            subject.kill()
