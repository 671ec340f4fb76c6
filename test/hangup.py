#!/usr/bin/env python3
"""Checks the warning that Linux may send the program a SIGHUP when the tool exits."""
import contextlib
import os
import signal
import subprocess
import sys
import tempfile

sys.dont_write_bytecode = True
from support import PROGRAM, thread_states, wait_until

WARNING = 'Linux may send it SIGHUP when this tool exits. Use "run setsid PROGRAM" to prevent that.'

# The ways to start the tool. A shell says when the tool has exited, and then stays.
AND_STAY = '"$@"; echo $? > code; read line'
PLACES = {
    "controlling": ["setsid", "--ctty"],
    "job": ["setsid", "--ctty", "sh", "-i", "-c", AND_STAY, "sh"],
}


def read(folder, name):
    with contextlib.suppress(FileNotFoundError), open(os.path.join(folder, name)) as file:
        return file.read()
    return ""


def states(pid):
    with contextlib.suppress(FileNotFoundError, ProcessLookupError):
        return thread_states(pid)
    return set()


def survives(pid):
    """Whether the process is there once it has acted on any signal."""
    wait_until(lambda: states(pid) <= set("STZ"))
    return bool(states(pid) - {"Z"})


def watch(place, *arguments):
    """Returns the tool's exit code, whether it warned, and whether the process outlived it."""
    master, slave = os.openpty()
    with tempfile.TemporaryDirectory(dir=".") as folder, open(master, "rb"):
        command = [*PLACES[place], PROGRAM, "-s", "HUP", "-o", "report", *arguments]
        leader = subprocess.Popen(command, cwd=folder, stdin=slave, stdout=slave, stderr=slave)
        os.close(slave)
        try:
            wait_until(lambda: read(folder, "code") or leader.poll() is not None)
            report = read(folder, "report")
            pid = int(report.split()[1])
            survived = survives(pid)
            if survived:
                os.kill(pid, signal.SIGKILL)
        finally:
            leader.kill()
            leader.wait()

        warned = report.splitlines()[1] == WARNING
        assert report.count(WARNING) == warned, report
        return int(read(folder, "code") or leader.returncode), warned, survived


def left_running_comes_with_a_warning():
    run = ["--for", "1s", "run"]
    assert watch("controlling", *run, "sleep", "60") == (1, True, False)
    assert watch("controlling", *run, "setsid", "sleep", "60") == (1, False, True)
    assert watch("job", *run, "sleep", "60") == (1, False, True)
    assert watch("job", *run, "sh", "-c", "kill -STOP $$") == (1, True, False)


def attach_never_warns():
    for place in PLACES:
        with subprocess.Popen(["sleep", "60"]) as sleeper:
            sleeper.send_signal(signal.SIGSTOP)
            assert watch(place, "--for", "100ms", "attach", str(sleeper.pid)) == (1, False, True)


signal.signal(signal.SIGHUP, signal.SIG_DFL)  # in case this script is under nohup
left_running_comes_with_a_warning()
attach_never_warns()
