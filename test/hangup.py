#!/usr/bin/env python3
"""Checks the warning that Linux may send the program a SIGHUP when the tool exits."""
import concurrent.futures
import contextlib
import itertools
import os
import signal
import subprocess
import sys
import tempfile
import time

sys.dont_write_bytecode = True
from support import PROGRAM, thread_states, wait_until

WARNING = 'Linux may send it SIGHUP when this tool exits. Use "run setsid PROGRAM" to prevent that.'

# The ways to start the tool. A shell says when the tool has exited, and then stays.
AND_STAY = '"$@"; echo $? > code; read line'
PLACES = {
    "controlling": ["setsid", "--ctty"],
    "job": ["setsid", "--ctty", "sh", "-i", "-c", AND_STAY, "sh"],
    "in a script": ["setsid", "--ctty", "sh", "-c", AND_STAY, "sh"],
    "no terminal": ["setsid"],
}


def read(folder, name):
    with contextlib.suppress(FileNotFoundError), open(os.path.join(folder, name)) as file:
        return file.read()
    return ""


def states(pid):
    with contextlib.suppress(FileNotFoundError, ProcessLookupError):
        return thread_states(pid)
    return set()


def survives(pid):
    """Whether the process is there once it has acted on any signal."""
    wait_until(lambda: states(pid) <= set("STZ"))
    return bool(states(pid) - {"Z"})


def watch(place, *arguments, ending="time up"):
    """Returns the tool's exit code, whether it warned, and whether the process outlived it."""
    master, slave = os.openpty()
    with tempfile.TemporaryDirectory(dir=".") as folder, open(master, "rb") as terminal:
        command = [*PLACES[place], PROGRAM, "-s", "HUP", "-o", "report", *arguments]
        leader = subprocess.Popen(command, cwd=folder, stdin=slave, stdout=slave, stderr=slave)
        os.close(slave)
        try:
            if ending != "time up":
                wait_until(lambda: read(folder, "tool"))
                time.sleep(2)
                if ending == "hangup":
                    terminal.close()
                else:
                    os.kill(int(read(folder, "tool")), signal.SIGTERM)

            wait_until(lambda: read(folder, "code") or leader.poll() is not None)
            report = read(folder, "report")
            pid = int(report.split()[1])
            survived = survives(pid)
            if survived:
                os.kill(pid, signal.SIGKILL)
        finally:
            leader.kill()
            leader.wait()

        warned = report.splitlines()[1] == WARNING
        assert report.count(WARNING) == warned, report
        return int(read(folder, "code") or leader.returncode), warned, survived


def left_running_comes_with_a_warning():
    run = ["--for", "1s", "run"]
    assert watch("controlling", *run, "sleep", "60") == (1, True, False)
    assert watch("controlling", *run, "setsid", "sleep", "60") == (1, False, True)
    assert watch("job", *run, "sleep", "60") == (1, False, True)
    assert watch("job", *run, "sh", "-c", "kill -STOP $$") == (1, True, False)


SCRIPTS = {
    "runs": "exec sleep 60",
    "stops": "kill -STOP $$",
    "is continued": "(until grep -q stopped /proc/$$/status; do sleep 0.1; done; sleep 0.1; kill -CONT $$) &"
    " kill -STOP $$; exec sleep 60",
    "leaves and runs": "exec setsid sleep 60",
    "leaves and stops": "exec setsid sh -c 'kill -STOP $$'",
    "exits": "sleep 0.5",
}


def check(place, life, ending):
    limit = ["--for", "2s"] if ending == "time up" else []
    script = f"echo $PPID > tool; {SCRIPTS[life]}"
    code, warned, survived = watch(place, *limit, "run", "sh", "-c", script, ending=ending)
    context = f"{place}, {life}, {ending}: exit {code}, warned {warned}, survived {survived}"

    # Whatever the rule is, Linux never kills a program that was left alive without a warning.
    assert survived or warned or life == "exits", context

    is_left_in_group = life in ("runs", "stops", "is continued")
    assert warned == (is_left_in_group and (place == "controlling" or life == "stops")), context
    assert code == 1, context


def no_program_dies_unwarned():
    cases = list(itertools.product(PLACES, SCRIPTS, ["time up", "told to stop"]))
    cases += itertools.product(["controlling"], SCRIPTS, ["hangup"])
    cases = [case for case in cases if case[1] != "exits" or case[2] == "time up"]
    with concurrent.futures.ThreadPoolExecutor(8) as pool:
        list(pool.map(lambda case: check(*case), cases))


def attach_never_warns():
    for place in PLACES:
        with subprocess.Popen(["sleep", "60"]) as sleeper:
            sleeper.send_signal(signal.SIGSTOP)
            assert watch(place, "--for", "100ms", "attach", str(sleeper.pid)) == (1, False, True)


signal.signal(signal.SIGHUP, signal.SIG_DFL)  # in case this script is under nohup
left_running_comes_with_a_warning()
no_program_dies_unwarned()
attach_never_warns()
