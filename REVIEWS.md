# Reviews

## 2027-01-09, at c103ddd
Three bugs were seen, each with the built tool on real processes. No code was changed.

### Bugs, worst first

**1. A program that crashes shortly before `--for` runs out is "left running", and passes with exit code 0.**
This happens if Linux is still writing its core or freeing its memory when the time is up. This
program aborts at 5s:

    #include <signal.h>
    #include <stdlib.h>
    #include <string.h>
    #include <unistd.h>
    void reload(int s) {}
    void crash(int s) { abort(); }
    char *heap;
    int main() {
      signal(SIGHUP, reload); signal(SIGALRM, crash); alarm(5);
      memset(heap = malloc(1 << 30), 1, 1 << 30);
      pause();
    }

Run it as below, and then delete the core file, which is 1 GB:

    ulimit -c unlimited
    sigwho --short --expect HUP=handler --grace 1s --for 5.3s run ./crash

- Right: anything but "left running" and 0. The program had crashed, and README.md says that an unclean
  end isn't an all-clear. Without `--for`, the tool says "had been killed by SIGABRT by 7.173s", so
  the core took about 2s.
- Seen: "was watched for 5.301s, and left running.", "SIGHUP=handler: passed", "484 samples, with gaps
  of up to 10.9ms between them.", and exit code 0. Nothing says that the last 0.3s had no sample.
  Without `--short` it's also "left running" and 0, and the only hint is the time after the last sample.
- It needs no core, and the killer can be the expected signal. A program with 8 GB in use restored
  SIGHUP's default and raised it at 15.0s. With `--for 15.1s` it was "left running" and "passed", with
  exit code 0. Watched to its end, such a program gets "failed", "It killed the process." and 1.

**2. A program that's killed while a debugger is attached passes with exit code 0.**

    sigwho --short --expect HUP=handler --grace 1s run sh -c 'trap : HUP; echo $$ > pid; sleep 2' &
    sleep 0.2; (sleep 1; kill -KILL $(cat pid); sleep 1; echo quit) | gdb -q -p $(cat pid)
    wait $!; echo $?

- Right: "had been killed by SIGKILL", "The program didn't end cleanly." and exit code 3, as README.md
  says of a program that `run` started and any signal killed. At the least, not 0.
- Seen: "had ended by 1.209s. Only its parent can tell how.", though the tool is its parent. Then
  "SIGHUP=handler: passed", no doubt, no word of the debugger, and exit code 0. A program that exited
  with code 7, under a tracer that stayed idle for a second, got the same. Under `strace -p`, and under
  a gdb that was told to continue, the answer was right.

**3. Very rarely, `run` reports a descriptor and a thread that the program never had.**

    sigwho -s WINCH --short -o report.txt run sleep .05

- Right: "No dangerous window was seen for SIGWINCH." and exit code 0, as `sleep` has no signal descriptor.
- Seen: exit code 1, and this, in which the thread has the tool's own name:

      Process 30598 (sleep) had exited with code 0 by 0.054s.

      Dangerous windows
        SIGWINCH can miss its descriptor: 0.001s to 0.002s, 1 sample
          Open from the first sample, and closed in 0.001s to 0.012s.
          Thread 30598 (sigwho) leaves it unblocked: 0.001s to 0.002s

- It was seen **once**. Over 200,000 more short runs didn't repeat it, whether idle, under load or on one CPU.

### Gaps that could hurt, for the owner to decide
README.md or NOTES.md names these, or words its rule so as to leave them out. Each was tried.
1. **A watch that's ended by a signal can pass a program that failed.** With `--expect HUP=handler --grace 1s`,
   `sh -c 'trap : HUP; trap "kill 0" EXIT; sleep 0.5; exit 7'` gets exit code 0, since that common way
   to clean up sends SIGTERM to the tool too. (Try it under `setsid`.) With `-i 1s`, so did a program that died of
   SIGSEGV 0.6s *before* the tool got SIGTERM. And `kill -USR1 0` in the program kills the tool, with no report.
2. **A handler that kills passes.** A Go program with no reload code at all passes `HUP=handler`, and
   SIGHUP kills it. README.md doesn't name this one. An `SA_RESETHAND` handler passes too, and the second
   reload kills.
3. **A descriptor that nobody reads passes,** even when the tool saw SIGHUP pending for 3s, with
   `--may-wait` at 1s. `--short` leaves out the list that shows it.
4. **`attach` passes a process that dies of the expected signal,** with exit code 0, if it restores the
   default and raises it between two samples. Only the first line tells that it ended.
5. **A wrapper is checked in place of the gateway.** `sh -c 'trap : HUP; ./gateway; true'` passes
   `HUP=handler` with the demo's faulty gateway. A descriptor in a thread's own table is missed too.
6. **"Left running" has no warning if a wrapper is the terminal's controlling process,** as with
   `sh -c 'sigwho --for 300ms run PROGRAM; echo done'` on a new terminal. The program got SIGHUP when
   the wrapper exited.
7. **A correct program can fail.** One that polls `sigtimedwait` with a timeout of 1µs was blamed in a
   "can kill" window until it was seen asleep. One with a timeout of 0 fails `HUP=sigwait`. One that
   inherits an ignored SIGPIPE fails `PIPE=ignored`, since `run` resets it.

Memory can also grow fast, which README.md doesn't say. Two minutes of a program with 200 threads, which
changed SIGINT's action every 20ms, took 669 MB.

### Tried, and found right
- Options: extreme times, odd signal names, and program arguments that look like options or aren't UTF-8.
- What the program inherits: limits, descriptors and `nohup`. The tool also works with SIGCHLD ignored.
- `-o` to a link, a pipe, standard error and a missing folder. The tool watching itself, and another copy.
- Thread names that are empty, have control characters or look like /proc's fields.
- 2,000 exits from a thread other than the main one, with that one alive or gone, and 60,000 `exec`s from such a thread.
- Two minutes each of brief threads and of 2,000 threads. The reports took at most 6s more.
- Not tried: a real PID 1 and another user's process, as namespaces and changing user weren't allowed.

## 2027-01-09, second review, at a1426c3
This one looked where the first didn't, and saw four more bugs, each with the released tool on real
processes. No code was changed, and the first review's three weren't tried again.

### Bugs, worst first

**1. A program that closes its descriptor in the right order is blamed for a window that it never had.**
This one never has SIGCHLD unblocked while its descriptor is open:

    #include <signal.h>
    #include <sys/signalfd.h>
    #include <unistd.h>
    int main() {
      sigset_t set; sigemptyset(&set); sigaddset(&set, SIGCHLD);
      for (int round = 0; round < 20; round++) {
        sigprocmask(SIG_BLOCK, &set, 0);
        int fd = signalfd(-1, &set, 0);
        if (round == 0) for (int i = 0; i < FILES; i++) dup(0);
        usleep(47000);
        close(fd);
        sigprocmask(SIG_UNBLOCK, &set, 0);
        usleep(47000);
      }
    }

`FILES` stands for a gateway's open connections:

    cc -DFILES=900 -o tidy tidy.c
    sigwho --short -s CHLD run ./tidy

- Right: "No dangerous window was seen for SIGCHLD." and exit code 0. README.md warns that the tool can
  miss a state, but not that it can report one that never held.
- Seen: exit code 1, and windows such as "SIGCHLD can miss its descriptor: 0.042s to 0.055s, 1 sample",
  with "Thread 28509 (tidy) leaves it unblocked". That was 30 runs of 30 with 900 files, 14 of 30 with
  100, and none of 30 with no extra files.
- An open descriptor can be missed too. A program with 900 files blocked SIGHUP, and every 9ms opened a
  new descriptor for it *before* closing the old one. Its timeline went to "waits" over and over, for up
  to 0.15s at a time, though it always had a descriptor.

**2. A program in its own process group is "left running" with no warning, and dies as the tool exits.**
Type either of these at an interactive shell:

    sigwho --short -s WINCH --for 1s run timeout 20 cat
    sigwho --short -s WINCH --for 1s run perl -e 'setpgrp; <STDIN>; sleep 20'

Each moves to its own group, and its read of the terminal then stops `cat` or `perl`.
- Right: the program lives on, or the report warns that "Linux may send it SIGHUP when this tool exits",
  as it does for a stopped program in the tool's group. README.md words the warning for that group alone,
  but it also says that the scripts check "that no program dies unwarned when the tool exits", and
  NOTES.md's rule 5 promises no signal "even when the tool itself stops".
- Seen: "was watched for 1.002s, and left running.", and no warning. Both were then dead of SIGHUP.
- There's no warning in two more cases. With `sh -c 'sleep 20 & sleep .2; kill -STOP $!; exec sleep 20'`,
  the stopped child died of SIGHUP, though the program itself lived. And where the tool was the terminal's
  controlling process, a program that had made its own group the foreground one died.

**3. After a watch of ten minutes, the report takes two and a half minutes and 2.7 GB.**
This program has 200 idle threads, and handles every signal that it can, much as a Go program does. Its
main thread takes turns at waiting for a reload and at other work:

    #include <pthread.h>
    #include <signal.h>
    #include <time.h>
    #include <unistd.h>
    void note(int s) {}
    void *idle(void *p) { for (;;) pause(); }
    int main() {
      sigset_t hup; sigemptyset(&hup); sigaddset(&hup, SIGHUP); sigprocmask(SIG_BLOCK, &hup, 0);
      for (int s = 2; s <= 64; s++) signal(s, note);
      pthread_t t; for (int i = 0; i < 200; i++) pthread_create(&t, 0, idle, 0);
      for (time_t end = time(0) + 600; time(0) < end; usleep(20000))
        sigtimedwait(&hup, 0, &(struct timespec){0, 20000000});
    }

Build it with `cc -pthread -o poll poll.c`, and run `time sigwho -o report.txt run ./poll`.
- Right: a report within seconds of the program's end. It's 12 MB, and names three threads for each line
  of a timeline. With `--short`, the same watch took 7s more than the program, and 69 MB.
- Seen: the program ended at 600s and the tool at 750s, with a peak of 2.7 GB. The first review noted the
  memory, but saw no report take more than 6s.
- The wait can cost the whole watch. After a shorter watch of such a program, a second Ctrl-C, 1.5s after
  the first, killed the tool with no report.

**4. With a long `-i`, the report doesn't come when the process ends.**

    time sigwho --short -s WINCH -i 2m run sleep 1

- Right: a report after about 1s, as README.md says that it "comes when the process ends".
- Seen: nothing for two minutes, and then "had exited with code 0 by 120.076s".

### Gaps that could hurt, for the owner to decide
README.md or NOTES.md names these, or words its rule so as to leave them out. Each was tried.
1. **A reload that really waits can pass.** A program with a handler spent 3s in `vfork`, where it can't
   run one. `HUP=handler` passed with `--may-wait` at 1s, and the timeline said "runs the handler", while
   the same report listed SIGHUP as pending from 0.206s to 3.197s.
2. **A reload that never waits long can fail.** A busy loop that only unblocks SIGHUP in `ppoll`, once a
   millisecond, got "0.010s to 3.000s  waited too long" and exit code 1. It sent itself SIGHUP on every
   turn, and the longest wait was 1.6ms.
3. **Without the right to read `wchan`, a correct `sigwait` program fails.** It gets "failed", "can kill
   the process" and exit code 1, not "can't tell" and 3. Only the report's last line hints at why.
4. **A program that asks for a signal when its parent dies is "left running", and dies unwarned.** Try
   `--for 1s run setpriv --pdeathsig TERM sleep 20`. `run setsid` doesn't prevent it.

README.md doesn't say that `run` removes variables whose names begin with `STET_` from the program's
environment, or that a program that can't be started leaves an earlier `-o` report in place.

### Tried, and found right
- Release checks on Java, Node and Python programs, and on one that mostly sleeps in `ppoll`.
- Denied access, on real processes, by running the tool with no capabilities. Descriptors that became
  unreadable partway gave "can't tell" for just that stretch, and exit code 3.
- `sigwait` with every CPU busy, and a thread that leaves `sigwait` and keeps that mask.
- Two signals to the tool in quick succession, as from `timeout` or a terminal's hangup: no report was lost
  in over 600 tries.
- A program that inherits every signal as ignored, or that makes the shared output pipe non-blocking.
- `-o` to a private file, to standard error that's appended to a log, and into a folder that's replaced
  during the watch. Standard output that's full or closed.
- 20,000 threads, an epoll set of 15,000 descriptors, and 100,000 inotify watches.
- Not tried: a real PID 1 and another user's process, as namespaces and changing user aren't allowed.
