# Notes

## Open questions
- **Does a main thread that has exited count as an observed thread?** It stays in /proc with its last
  mask. It's counted, so a descriptor isn't called reliable unless that mask blocks the signal too.
  That's the cautious reading, and Linux does drop an ignored signal by that mask.
- **What about a thread in `sigwait`?** Linux shows the signals that it waits for as unblocked, and
  doesn't show which those are. The tool says that it can't tell, and calls this neither safe nor
  deadly.
- **Which signals are worth a warning?** Most signals kill most programs, by design. Unless the user
  names some, windows are reported for SIGHUP and for the signals that the process seems to expect.

## Rules that must always hold
1. If a thread that was seen could let a signal kill the process, I'm told so, and that thread is named.
2. A thread that blocks a signal is never blamed for it.
3. A signal descriptor is called reliable only if every observed thread blocks that signal.
4. A signal that's pending for one thread is never shown as pending for the process, or the reverse.
5. The tool sends my process no signal, even when the tool itself stops.
6. The report never passes off time that it didn't see as seen: it states the gaps between samples,
   and what it wasn't allowed to read.
