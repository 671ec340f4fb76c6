// A gateway that reads SIGHUP from a signalfd, as it should, and can still be killed by it.
// Each phase lasts 200 ms, or as many as its argument says.
#define _GNU_SOURCE
#include <pthread.h>
#include <signal.h>
#include <stdlib.h>
#include <sys/signalfd.h>
#include <unistd.h>

static int phase_ms = 200;

static void spend_a_phase(void) { usleep(phase_ms * 1000); }

// Stands for a library whose thread clears the mask that it inherited.
static void *poll_meters(void *unused) {
  sigset_t nothing;
  sigemptyset(&nothing);
  pthread_setname_np(pthread_self(), "modbus-poll");
  pthread_sigmask(SIG_SETMASK, &nothing, NULL);
  spend_a_phase();
  return NULL;
}

int main(int count, char **arguments) {
  if (count > 1) phase_ms = atoi(arguments[1]);
  spend_a_phase();  // A reload kills it.

  sigset_t reload;
  sigemptyset(&reload);
  sigaddset(&reload, SIGHUP);
  pthread_sigmask(SIG_BLOCK, &reload, NULL);
  spend_a_phase();  // A reload waits.

  signalfd(-1, &reload, 0);
  spend_a_phase();  // A reload works.

  pthread_t library;
  pthread_create(&library, NULL, poll_meters, NULL);
  pthread_join(library, NULL);  // A reload kills it again.

  spend_a_phase();  // A reload works again.
}
