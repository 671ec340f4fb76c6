#!/usr/bin/env python3
"""Tries --short on real programs."""
import re
import signal
import sys

sys.dont_write_bytecode = True
from support import compile_c, saved_report, sigwho

SAMPLES = "N samples, with gaps of up to N between them.\n"
QUIET_END = f"No dangerous window was seen for SIGWINCH.\n\n{SAMPLES}"


def without_numbers(report):
    return re.sub(r"[0-9][0-9.]*m?s?", "N", report)


def the_option_is_in_the_help():
    assert "\n  --short " in sigwho("--help")[1]


def print_saved_report():
    """Watches a shell that prints report.txt with N for each number. The shell's output is all there is."""
    script = "sleep 0.3; sed -E 's/[0-9][0-9.]*m?s?/N/g' report.txt"
    return sigwho("--short", "-s", "WINCH", "-o", "other.txt", "run", "sh", "-c", script)


def a_quiet_program_gets_three_lines():
    code, report = saved_report("--short", "-s", "WINCH", "run", "sleep", 0.5)
    assert code == 0, report
    assert print_saved_report() == (0, f"Process N (sleep) had exited with code N by N.\n\n{QUIET_END}"), report


def only_a_clean_end_gets_through():
    passed = "Process N (sh) had exited with code N by N.\n\nExpectations\n  SIGWINCH=ignored: passed\n"
    for status, expected_code, doubt in [(7, 3, "  The program didn't end cleanly.\n"), (0, 0, "")]:
        code, report = saved_report("--short", "--expect", "WINCH=ignored", "run", "sh", "-c", f"sleep 0.5; exit {status}")
        assert code == expected_code, report
        assert print_saved_report() == (0, f"{passed}{doubt}\n{QUIET_END}"), report


def a_window_is_kept():
    code, report = saved_report("--short", "-s", "TERM", "run", "sh", "-c", "sleep 0.5; kill -TERM $$")
    first_line, windows, samples = without_numbers(report).split("\n\n")
    assert code == 1 and first_line == "Process N (sh) had been killed by SIGTERM by N.", report
    assert windows.startswith("Dangerous windows\n  SIGTERM can kill the process") and samples == SAMPLES, report


def the_demo_fails_with_its_stretches_and_windows():
    code, report = sigwho("--short", "--expect", "HUP=descriptor", "--grace", "2s", "run", compile_c("demo/gateway.c"))
    assert code == 1 and without_numbers(report) == f"""\
Process N (gateway) had exited with code N by N.

Expectations
  SIGHUP=descriptor: failed
    N to N  excused as start-up
    N to N  went wrong
      Thread N (modbus-poll) can take it.

Dangerous windows
  SIGHUP can kill the process: N to N, N samples
    Open from the first sample, and closed in N to N.
    Thread N (gateway) leaves it unblocked, with no handler: N to N
  SIGHUP can kill the process: N to N, N samples
    Opened in N to N, and closed in N to N.
    Thread N (modbus-poll) leaves it unblocked, with no handler: N to N

{SAMPLES}""", report


signal.signal(signal.SIGHUP, signal.SIG_DFL)  # in case this script is under nohup
the_option_is_in_the_help()
a_quiet_program_gets_three_lines()
only_a_clean_end_gets_through()
a_window_is_kept()
the_demo_fails_with_its_stretches_and_windows()
