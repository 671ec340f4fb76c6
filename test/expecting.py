#!/usr/bin/env python3
"""Runs release checks on real programs."""
import os
import re
import signal
import sys

sys.dont_write_bytecode = True
from support import PROJECT, compile_c, saved_report, section, sigwho

START_UP, EXIT = "excused as start-up", "excused as exit"
UNCLEAN = "The program didn't end cleanly."


def expectations(report):
    """Returns the lines of that part, without their times and IDs."""
    return [re.sub(r"^\S+ to \S+  |(?<=^Thread )\d+ ", "", line) for line in section(report, "Expectations")]


def unexcused(report):
    """Leaves out the start-up and the exit, for a program in which they may be too brief to be sampled."""
    return [line for line in expectations(report) if line not in (START_UP, EXIT)]


def check_shell(expected, script):
    return saved_report("--expect", expected, "--grace", "5s", "run", "sh", "-c", script)


def a_shell_is_excused_only_at_its_start_and_a_clean_exit():
    script = "sleep 0.4; trap : USR1; sleep 0.6; trap - USR1; sleep 0.4; exit"
    code, report = check_shell("USR1=handler", f"{script} 0")
    assert code == 0 and expectations(report) == ["SIGUSR1=handler: passed", START_UP, EXIT], report

    # Both windows are still there. The shell blocks every signal as it forks, which can split one.
    spans = re.findall(r"SIGUSR1 can kill the process: (\S+)s to (\S+)s", report)
    assert float(spans[0][0]) < 0.9 < float(spans[-1][0]), report

    failure = ["SIGUSR1=handler: failed", "went wrong", "Thread (sh) can take it."]
    code, report = check_shell("USR1=handler", f"{script} 7")
    assert code == 1 and unexcused(report) == [*failure, UNCLEAN] and EXIT not in report, report

    script = "trap : USR1; sleep 0.5; trap - USR1; sleep 0.5; trap : USR1; sleep 0.5; exit 0"
    code, report = check_shell("USR1=handler", script)
    assert code == 1 and unexcused(report) == failure, report


def a_signal_that_never_works_fails():
    code, report = check_shell("WINCH=handler", "sleep 0.5; exit 0")
    lines = expectations(report)
    assert code == 1 and (lines[0], lines[-1]) == ("SIGWINCH=handler: failed", "It was never seen to work."), report


def a_crash_or_an_error_is_a_doubt():
    for end in ("kill -KILL $$", "ulimit -c 0; kill -SEGV $$", "exit 7"):
        code, report = saved_report("--expect", "WINCH=ignored", "run", "sh", "-c", f"sleep 0.5; {end}")
        assert code == 3 and f"\n  SIGWINCH=ignored: passed\n  {UNCLEAN}\n\n" in report, report
        assert "\nOutcomes of SIGWINCH\n" in report and "\nSampling\n" in report, report


def a_signal_expected_twice_starts_nothing():
    assert sigwho("--expect", "USR1=handler", "--expect", "10=ignored", "run", "sh", "-c", "echo started") == (2, "")


def the_demo_fails():
    gateway = compile_c("demo/gateway.c")
    library = ["went wrong", "Thread (modbus-poll) can take it."]
    code, report = sigwho("--expect", "HUP=descriptor", "--grace", "2s", "run", gateway)
    assert code == 1 and expectations(report)[:4] == ["SIGHUP=descriptor: failed", START_UP, *library], report

    code, report = sigwho("--expect", "HUP=descriptor", "--grace", "100ms", "--may-wait", "100ms", "run", gateway, 400)
    start = ["went wrong", "Thread (gateway) can take it.", "waited too long"]
    assert code == 1 and expectations(report) == ["SIGHUP=descriptor: failed", *start, *library], report


def the_demo_passes_once_its_thread_keeps_the_signal_blocked():
    with open(os.path.join(PROJECT, "demo/gateway.c")) as demo, open("mended.c", "w") as mended:
        mended.write(demo.read().replace("SIG_SETMASK", "SIG_BLOCK"))
    check = ["--expect", "HUP=descriptor", "--grace", "2s", "run", compile_c(os.path.abspath("mended.c"))]
    code, report = sigwho(*check)
    assert code == 0 and expectations(report)[:2] == ["SIGHUP=descriptor: passed", START_UP], report
    assert section(report, "Dangerous windows")[0].startswith("SIGHUP can kill the process"), report

    code, report = sigwho("-s", "TERM", *check)
    assert code == 1 and unexcused(report) == ["SIGHUP=descriptor: passed"], report


def a_long_wait_or_a_death_fails(reloader):
    check = ["--expect", "HUP=handler", "--grace", "5s"]
    code, report = sigwho(*check, "run", reloader, "block", 300)
    assert code == 1 and unexcused(report) == ["SIGHUP=handler: failed", "waited too long"], report

    code, report = sigwho(*check, "--may-wait", "3s", "run", reloader, "block", 300)
    assert code == 0 and unexcused(report) == ["SIGHUP=handler: passed"], report

    code, report = sigwho(*check, "run", reloader, "raise", 300)
    lines = expectations(report)
    assert code == 1 and [lines[0], *lines[-2:]] == ["SIGHUP=handler: failed", "It killed the process.", UNCLEAN], report


def sigwait_never_passes_and_a_theft_fails(reloader):
    check = ["--expect", "HUP=sigwait", "--grace", "2s", "run", reloader]
    code, report = sigwho(*check, "sigwait", 300)
    assert code == 3 and unexcused(report) == ["SIGHUP=sigwait: can't tell", "can't tell"], report

    code, report = sigwho(*check, "steal", 300)
    theft = ["can't tell", "went wrong", "Thread (lib) can take it.", "can't tell"]
    assert code == 1 and unexcused(report) == ["SIGHUP=sigwait: failed", *theft], report
    assert "(lib) leaves it unblocked" not in report, report


signal.signal(signal.SIGHUP, signal.SIG_DFL)  # in case this script is under nohup
a_shell_is_excused_only_at_its_start_and_a_clean_exit()
a_signal_that_never_works_fails()
a_crash_or_an_error_is_a_doubt()
a_signal_expected_twice_starts_nothing()
the_demo_fails()
the_demo_passes_once_its_thread_keeps_the_signal_blocked()
reloader = compile_c("test/reloader.c")
a_long_wait_or_a_death_fails(reloader)
sigwait_never_passes_and_a_theft_fails(reloader)
