// A process with many threads, which reads SIGHUP from a descriptor. It ends when its input does.
//
//     crowd churn    keeps starting brief threads and opening descriptors, and all block SIGHUP
//     crowd sigwait  has a thread that keeps going in and out of sigtimedwait for SIGHUP
//     crowd lapse    has a thread that waits for SIGHUP once, and then works with it unblocked
//     crowd COUNT    has that many idle threads, of which just one leaves SIGHUP unblocked
#define _GNU_SOURCE
#include <pthread.h>
#include <signal.h>
#include <stdio.h>
#include <stdlib.h>
#include <string.h>
#include <sys/signalfd.h>
#include <unistd.h>

static sigset_t reload;

static void *pass_by(void *unused) {
  close(dup(0));
  return NULL;
}

static void *churn(void *unused) {
  for (;;) {
    pthread_t thread;
    if (pthread_create(&thread, NULL, pass_by, NULL) == 0) pthread_join(thread, NULL);
  }
}

static void *wait_briefly(void *unused) {
  // The first wait is long, so that a watch can begin with the thread asleep.
  sigtimedwait(&reload, NULL, &(struct timespec){2, 0});
  for (;;) {
    sigtimedwait(&reload, NULL, &(struct timespec){0, 200000});
    usleep(200);
  }
}

static void *wait_once(void *unused) {
  sigtimedwait(&reload, NULL, &(struct timespec){2, 0});
  pthread_sigmask(SIG_UNBLOCK, &reload, NULL);
  for (;;) {}
}

static void *idle(void *is_careless) {
  if (is_careless) {
    pthread_setname_np(pthread_self(), "careless");
    pthread_sigmask(SIG_UNBLOCK, &reload, NULL);
  }
  for (;;) pause();
}

int main(int count, char **arguments) {
  sigemptyset(&reload);
  sigaddset(&reload, SIGHUP);
  pthread_sigmask(SIG_BLOCK, &reload, NULL);
  signalfd(-1, &reload, 0);

  pthread_attr_t small;
  pthread_attr_init(&small);
  pthread_attr_setstacksize(&small, 1 << 17);
  void *(*job)(void *) = idle;
  int threads = atoi(arguments[1]);
  if (!strcmp(arguments[1], "churn")) job = churn, threads = 2;
  if (!strcmp(arguments[1], "sigwait")) job = wait_briefly, threads = 1;
  if (!strcmp(arguments[1], "lapse")) job = wait_once, threads = 1;
  for (int i = 0; i < threads; i++) {
    pthread_t thread;
    if (pthread_create(&thread, &small, job, i == threads / 2 ? &reload : NULL)) return 1;
  }

  puts("ready");
  fflush(stdout);
  getchar();
}
