# Notes

## Open questions
- **Is a second line on sampling all right with `--short`?** The ticket asks for one line, but rule 6 says
  that the report states what it wasn't allowed to read, and that rule wins. So if descriptors couldn't
  be read, the full report's line on that follows. Otherwise a build log could show "passed" and no
  window beside an exit code of 3, with no reason. The other caveats go, as the ticket says: a debugger,
  threads that came or went, and the unseen time before the first sample and after the last.

## Rules that must always hold
1. If a thread that was seen could let a signal kill the process, I'm told so, and that thread is named.
2. A thread that blocks a signal is never blamed for it.
3. A signal descriptor is called reliable only if every observed thread blocks that signal.
4. A signal that's pending for one thread is never shown as pending for the process, or the reverse.
5. The tool sends my process no signal, even when the tool itself stops.
6. The report never passes off time that it didn't see as seen: it states the gaps between samples,
   and what it wasn't allowed to read.
7. In PID 1, a thread is named for a signal just as in any other process, whenever the main thread
   blocks that signal.
8. I never get exit code 0 when the report says that a signal whose windows it reports killed my process.
9. A check passes only if the signal was seen to work, and nothing went wrong between the first and last
   samples where it did, whatever the grace.
10. An expectation hides nothing: the rest of the report is just what `-s` would give.
11. `--short` never changes the exit code.
12. With `--expect`, I never get exit code 0 when the report says that my program was killed, or exited
    with a code other than 0.

## Other rules
- A window is dangerous if the signal can kill or stop the process, or if a thread can take it from
  its descriptor. A signal that only waits or is ignored opens none.
- When one kind of danger turns into another, one window closes and the next opens. "Can kill" and
  "can stop" take in "can miss its descriptor". A "can't tell" window runs beside any of them.
- A "can miss its descriptor" window isn't said to open or close next to a sample whose descriptors
  couldn't be read.
- Faults such as SIGSEGV, SIGKILL, SIGSTOP and the C library's signals 32 and 33 only get windows if
  they're named with `-s`. The full report lists pending signals and descriptors whatever `-s` says.
- A main thread that has exited counts as observed, with its last mask. So a descriptor isn't called
  reliable unless that mask blocks the signal too.
- A signal that the process only blocks, as for `sigwait`, gets no windows unless it's named with `-s`.
  So without `-s`, a thread that was in `sigwait` in any sample is a doubt. It doesn't count if all
  that it leaves unblocked is among SIGKILL, SIGSTOP, 32 and 33, as with the C library's timer thread.
- Outcomes are those of a signal that's sent to the whole process, as by `kill`.
- "Waits" means that no thread will take the signal yet, as they all block it or are stopped. With a
  descriptor, it's only said if some thread is stopped, since that may be the one that reads it.
- PID 1 discards a signal that it has no handler for. But in a sample where its main thread blocks the
  signal or is in `sigwait`, its other threads are judged as in any process. SIGKILL and SIGSTOP are
  shown as they'd act from outside its container.
- SIGTSTP, SIGTTIN and SIGTTOU are shown as stopping even an orphaned group.
- A gap runs from the start of one sample to the end of the next. The full report gives the average, the
  five longest, and the unseen time at each end, and a short one just the longest. Times are rounded outward.
- Signals with the same history are listed together. A window names all of its threads, and a
  timeline the first three. A thread that changes its name is listed under each.
- A thread's times in a window run from the first sample in which it was to blame to the last. They're
  marked "on and off" if it wasn't to blame in some sample between those.
- Real-time signals are named as glibc does, so SIGRTMIN is 34.
- Exit code 3 means that no danger was seen, but there was no sample, descriptors couldn't be read,
  a signal's fate depends on what `sigwait` waits for, the part on windows or on expectations ends with
  a doubt, or a check says "can't tell". An expected signal's windows count for nothing, even if `-s`
  names it too.
- A death is a doubt if the last sample had no window of any kind for its signal, even if the program
  raised it itself. With no sample, only the report's first line tells of it.
- SIGTERM and SIGHUP end a watch as Ctrl-C does. If sampling fails partway, what was seen is still
  reported, and a report that can't be saved is printed. Both exit with 2.
- `run` warns of a SIGHUP however its watch ends, even with no sample. The tool counts as a terminal's
  controlling process if it was one at the start, as a hangup doesn't prevent the SIGHUP. If /proc
  can't be read to tell the program's group, it's taken to be in the tool's still.
- For that warning, a thread that a debugger holds counts as stopped.
- A kernel thread, or the ID of a thread in place of its process's, is refused.

### Checks, with `--expect`
- An outcome is possible if the timeline lists it. But descriptors that couldn't be read aren't taken to
  be absent, so they're never the reason that a sample is wrong.
- A thread is to blame by what would become of the signal in that sample. So where PID 1 discards it,
  that meets `ignored`.
- A time that equals `--grace` is within it, and a wait that equals `--may-wait` isn't too long.
- Checks are in order of signal number, and stretches in order of time. Consecutive wrong samples make
  one stretch, and so do unknown ones. Good samples, short waits and all that's inside an excused
  stretch aren't listed. An excused stretch is listed if it has a sample, even if that only waited.
- A stretch that went wrong lists its threads in order of ID, and one that changed its name under each.
  It lists none if only a descriptor, or the lack of the expected outcome, made it wrong.
- "It was never seen to work." is said if no sample was ready, and then "It killed the process." if it did.
- "The program didn't end cleanly." comes after the last check, even if that one failed or said "It killed
  the process." It goes by the report's first line. So it isn't said if Ctrl-C, SIGTERM or SIGHUP ended
  the watch, even if the program died of that same signal.
- With no sample there are no checks, so the report and the exit code are those of `-s`.
