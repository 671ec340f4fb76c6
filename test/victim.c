// A process that dies of SIGHUP, in a window that's too brief to be sampled. Each phase lasts as
// many milliseconds as its second argument says.
//
//     victim raise MS    leaves SIGHUP as it found it, and then restores its default and raises it
//     victim unblock MS  leaves it open, then blocks it and is sent one, and then unblocks it
#include <signal.h>
#include <stdlib.h>
#include <string.h>
#include <unistd.h>

int main(int count, char **arguments) {
  int phase_us = atoi(arguments[2]) * 1000;
  usleep(phase_us);
  if (!strcmp(arguments[1], "raise")) {
    signal(SIGHUP, SIG_DFL);
    raise(SIGHUP);
  }

  sigset_t reload;
  sigemptyset(&reload);
  sigaddset(&reload, SIGHUP);
  sigprocmask(SIG_BLOCK, &reload, NULL);
  kill(getpid(), SIGHUP);
  usleep(phase_us);
  sigprocmask(SIG_UNBLOCK, &reload, NULL);
}
