"""Helpers for the scripts that try the built program on real processes."""
import os
import subprocess
import time

PROGRAM = os.environ["PROGRAM"]
PROJECT = os.path.dirname(os.path.dirname(os.path.abspath(__file__)))


def compile_c(source):
    """Builds a C file of the project into the working folder, and returns the program's path."""
    program = os.path.abspath(os.path.basename(source)[:-2])
    subprocess.run(["cc", "-pthread", "-o", program, os.path.join(PROJECT, source)], check=True)
    return program


def sigwho(*arguments):
    """Returns the tool's exit code and report."""
    ran = subprocess.run([PROGRAM, *map(str, arguments)], stdout=subprocess.PIPE, text=True, timeout=120)
    return ran.returncode, ran.stdout


def saved_report(*arguments):
    """Has the tool save its report in report.txt and print nothing. Returns its exit code and that report."""
    code, output = sigwho("-o", "report.txt", *arguments)
    assert output == "", output
    with open("report.txt") as report:
        return code, report.read()


def section(report, title):
    """Returns the lines under a heading, without their indentation."""
    assert f"\n{title}\n" in report, report
    body = report.split(f"\n{title}\n")[1].split("\n\n")[0]
    return [line.strip() for line in body.splitlines()]


def wait_until(condition):
    deadline = time.monotonic() + 60
    while not condition():
        assert time.monotonic() < deadline, "gave up waiting"
        time.sleep(0.001)


def thread_states(pid):
    """Returns a letter for each thread, such as S if it's asleep, or ? if it has just gone."""
    states = set()
    for thread in os.listdir(f"/proc/{pid}/task"):
        try:
            with open(f"/proc/{pid}/task/{thread}/stat") as stat:
                states.add(stat.read().rsplit(")", 1)[1].split()[0])
        except (FileNotFoundError, ProcessLookupError):
            states.add("?")
    return states


def settle(pid):
    """Waits until no thread has anything left to do. One thread may wake another, so it looks twice."""
    wait_until(lambda: all(thread_states(pid) <= set("STZ") for _ in range(2)))
