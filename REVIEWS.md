# Reviews

## 2027-01-09, at c103ddd
Three bugs were seen, each with the built tool on real processes. No code was changed.

### Bugs, worst first

**1. A program that crashes shortly before `--for` runs out is "left running", and passes with exit code 0.**
This happens if Linux is still writing its core or freeing its memory when the time is up. This
program aborts at 5s:

    #include <signal.h>
    #include <stdlib.h>
    #include <string.h>
    #include <unistd.h>
    void reload(int s) {}
    void crash(int s) { abort(); }
    char *heap;
    int main() {
      signal(SIGHUP, reload); signal(SIGALRM, crash); alarm(5);
      memset(heap = malloc(1 << 30), 1, 1 << 30);
      pause();
    }

Run it as below, and then delete the core file, which is 1 GB:

    ulimit -c unlimited
    sigwho --short --expect HUP=handler --grace 1s --for 5.3s run ./crash

- Right: anything but "left running" and 0. The program had crashed, and README.md says that an unclean
  end isn't an all-clear. Without `--for`, the tool says "had been killed by SIGABRT by 7.173s", so
  the core took about 2s.
- Seen: "was watched for 5.301s, and left running.", "SIGHUP=handler: passed", "484 samples, with gaps
  of up to 10.9ms between them.", and exit code 0. Nothing says that the last 0.3s had no sample.
  Without `--short` it's also "left running" and 0, and the only hint is the time after the last sample.
- It needs no core, and the killer can be the expected signal. A program with 8 GB in use restored
  SIGHUP's default and raised it at 15.0s. With `--for 15.1s` it was "left running" and "passed", with
  exit code 0. Watched to its end, such a program gets "failed", "It killed the process." and 1.

**2. A program that's killed while a debugger is attached passes with exit code 0.**

    sigwho --short --expect HUP=handler --grace 1s run sh -c 'trap : HUP; echo $$ > pid; sleep 2' &
    sleep 0.2; (sleep 1; kill -KILL $(cat pid); sleep 1; echo quit) | gdb -q -p $(cat pid)
    wait $!; echo $?

- Right: "had been killed by SIGKILL", "The program didn't end cleanly." and exit code 3, as README.md
  says of a program that `run` started and any signal killed. At the least, not 0.
- Seen: "had ended by 1.209s. Only its parent can tell how.", though the tool is its parent. Then
  "SIGHUP=handler: passed", no doubt, no word of the debugger, and exit code 0. A program that exited
  with code 7, under a tracer that stayed idle for a second, got the same. Under `strace -p`, and under
  a gdb that was told to continue, the answer was right.

**3. Very rarely, `run` reports a descriptor and a thread that the program never had.**

    sigwho -s WINCH --short -o report.txt run sleep .05

- Right: "No dangerous window was seen for SIGWINCH." and exit code 0, as `sleep` has no signal descriptor.
- Seen: exit code 1, and this, in which the thread has the tool's own name:

      Process 30598 (sleep) had exited with code 0 by 0.054s.

      Dangerous windows
        SIGWINCH can miss its descriptor: 0.001s to 0.002s, 1 sample
          Open from the first sample, and closed in 0.001s to 0.012s.
          Thread 30598 (sigwho) leaves it unblocked: 0.001s to 0.002s

- It was seen **once**. Over 200,000 more short runs didn't repeat it, whether idle, under load or on one CPU.

### Gaps that could hurt, for the owner to decide
README.md or NOTES.md names these, or words its rule so as to leave them out. Each was tried.
1. **A watch that's ended by a signal can pass a program that failed.** With `--expect HUP=handler --grace 1s`,
   `sh -c 'trap : HUP; trap "kill 0" EXIT; sleep 0.5; exit 7'` gets exit code 0, since that common way
   to clean up sends SIGTERM to the tool too. (Try it under `setsid`.) With `-i 1s`, so did a program that died of
   SIGSEGV 0.6s *before* the tool got SIGTERM. And `kill -USR1 0` in the program kills the tool, with no report.
2. **A handler that kills passes.** A Go program with no reload code at all passes `HUP=handler`, and
   SIGHUP kills it. README.md doesn't name this one. An `SA_RESETHAND` handler passes too, and the second
   reload kills.
3. **A descriptor that nobody reads passes,** even when the tool saw SIGHUP pending for 3s, with
   `--may-wait` at 1s. `--short` leaves out the list that shows it.
4. **`attach` passes a process that dies of the expected signal,** with exit code 0, if it restores the
   default and raises it between two samples. Only the first line tells that it ended.
5. **A wrapper is checked in place of the gateway.** `sh -c 'trap : HUP; ./gateway; true'` passes
   `HUP=handler` with the demo's faulty gateway. A descriptor in a thread's own table is missed too.
6. **"Left running" has no warning if a wrapper is the terminal's controlling process,** as with
   `sh -c 'sigwho --for 300ms run PROGRAM; echo done'` on a new terminal. The program got SIGHUP when
   the wrapper exited.
7. **A correct program can fail.** One that polls `sigtimedwait` with a timeout of 1µs was blamed in a
   "can kill" window until it was seen asleep. One with a timeout of 0 fails `HUP=sigwait`. One that
   inherits an ignored SIGPIPE fails `PIPE=ignored`, since `run` resets it.

Memory can also grow fast, which README.md doesn't say. Two minutes of a program with 200 threads, which
changed SIGINT's action every 20ms, took 669 MB.

### Tried, and found right
- Options: extreme times, odd signal names, and program arguments that look like options or aren't UTF-8.
- What the program inherits: limits, descriptors and `nohup`. The tool also works with SIGCHLD ignored.
- `-o` to a link, a pipe, standard error and a missing folder. The tool watching itself, and another copy.
- Thread names that are empty, have control characters or look like /proc's fields.
- 2,000 exits from a thread other than the main one, with that one alive or gone, and 60,000 `exec`s from such a thread.
- Two minutes each of brief threads and of 2,000 threads. The reports took at most 6s more.
- Not tried: a real PID 1 and another user's process, as namespaces and changing user weren't allowed.
