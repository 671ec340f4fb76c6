// A process with a handler for SIGHUP. Each phase lasts as many milliseconds as its second argument
// says.
//
//     reloader block MS    blocks it for five phases, with one before and one after
//     reloader raise MS    restores its default after a phase, and raises it at once
//     reloader sigwait MS  blocks it, and has a thread that takes it by sigwait, for three phases
//     reloader steal MS    does the same, but another thread unblocks it for the second phase
#define _GNU_SOURCE
#include <pthread.h>
#include <signal.h>
#include <stdlib.h>
#include <string.h>
#include <unistd.h>

static sigset_t reload;
static int phase_us;

static void handle(int signal) {}

static void *wait_for_reloads(void *unused) {
  for (;;) sigwaitinfo(&reload, NULL);
}

static void *steal(void *unused) {
  pthread_setname_np(pthread_self(), "lib");
  usleep(phase_us);
  pthread_sigmask(SIG_UNBLOCK, &reload, NULL);
  usleep(phase_us);
  return NULL;
}

int main(int count, char **arguments) {
  signal(SIGHUP, handle);
  sigemptyset(&reload);
  sigaddset(&reload, SIGHUP);
  phase_us = atoi(arguments[2]) * 1000;

  if (!strcmp(arguments[1], "block")) {
    usleep(phase_us);
    sigprocmask(SIG_BLOCK, &reload, NULL);
    usleep(5 * phase_us);
    sigprocmask(SIG_UNBLOCK, &reload, NULL);
    usleep(phase_us);
  } else if (!strcmp(arguments[1], "raise")) {
    usleep(phase_us);
    signal(SIGHUP, SIG_DFL);
    raise(SIGHUP);
  } else {
    pthread_t thread;
    sigprocmask(SIG_BLOCK, &reload, NULL);
    pthread_create(&thread, NULL, wait_for_reloads, NULL);
    if (!strcmp(arguments[1], "steal")) pthread_create(&thread, NULL, steal, NULL);
    usleep(3 * phase_us);
  }
}
