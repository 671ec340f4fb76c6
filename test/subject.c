// A process with a chosen signal setup, for kernel.py.
//
//     subject SIGNAL default|ignore|handler MAIN WORKER descriptor|none
//
// MAIN is block, open, block_exit or open_exit. WORKER is block, open, sigwait or sigwait_other.
// It prints "ready", and then answers a line of input with what became of the signal.
#define _GNU_SOURCE
#include <pthread.h>
#include <signal.h>
#include <stdio.h>
#include <stdlib.h>
#include <string.h>
#include <sys/resource.h>
#include <sys/signalfd.h>
#include <unistd.h>

static int number, descriptor = -1;
static sigset_t chosen;
static pthread_barrier_t set_up;
static const char *volatile outcome;

static void handle(int signal) { outcome = "handled"; }

static void *work(void *mode) {
  sigset_t awaited = chosen;
  int waits_for_other = !strcmp(mode, "sigwait_other");
  if (waits_for_other) {
    sigemptyset(&awaited);
    sigaddset(&awaited, SIGUSR2);
  }
  if (waits_for_other || !strcmp(mode, "open")) pthread_sigmask(SIG_UNBLOCK, &chosen, NULL);

  pthread_barrier_wait(&set_up);
  for (;;) {
    if (strncmp(mode, "sigwait", 7)) pause();
    else if (sigwaitinfo(&awaited, NULL) == number) outcome = "accepted";
  }
}

// This thread always blocks the signal.
static void *answer(void *unused) {
  pthread_barrier_wait(&set_up);
  puts("ready");
  fflush(stdout);
  if (getchar() == EOF) exit(0);

  struct signalfd_siginfo info;
  sigset_t pending;
  sigpending(&pending);
  if (outcome) puts(outcome);
  else if (descriptor >= 0 && read(descriptor, &info, sizeof info) > 0) puts("read");
  else puts(sigismember(&pending, number) ? "waits" : "discarded");
  exit(0);
}

int main(int count, char **arguments) {
  setrlimit(RLIMIT_CORE, &(struct rlimit){0, 0});
  setpgid(0, 0);  // Linux won't stop an orphaned group, which the test's own may be.

  number = atoi(arguments[1]);
  const char *action = arguments[2], *mode = arguments[3];
  signal(number, !strcmp(action, "handler") ? handle : !strcmp(action, "ignore") ? SIG_IGN : SIG_DFL);
  sigemptyset(&chosen);
  sigaddset(&chosen, number);
  pthread_sigmask(SIG_BLOCK, &chosen, NULL);
  if (!strcmp(arguments[5], "descriptor")) descriptor = signalfd(-1, &chosen, SFD_NONBLOCK);

  pthread_t thread;
  pthread_barrier_init(&set_up, NULL, 3);
  pthread_create(&thread, NULL, work, arguments[4]);
  pthread_create(&thread, NULL, answer, NULL);
  if (!strncmp(mode, "open", 4)) pthread_sigmask(SIG_UNBLOCK, &chosen, NULL);
  pthread_barrier_wait(&set_up);
  if (strstr(mode, "exit")) pthread_exit(NULL);
  for (;;) pause();
}
