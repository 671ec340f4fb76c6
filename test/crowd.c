// A process with many threads, which reads SIGHUP from a descriptor. It ends when its input does.
//
//     crowd churn    keeps starting brief threads and opening descriptors, and all block SIGHUP
//     crowd COUNT    has that many idle threads, of which just one leaves SIGHUP unblocked
#define _GNU_SOURCE
#include <pthread.h>
#include <signal.h>
#include <stdio.h>
#include <stdlib.h>
#include <string.h>
#include <sys/signalfd.h>
#include <unistd.h>

static sigset_t reload;

static void *pass_by(void *unused) {
  close(dup(0));
  return NULL;
}

static void *churn(void *unused) {
  for (;;) {
    pthread_t thread;
    if (pthread_create(&thread, NULL, pass_by, NULL) == 0) pthread_join(thread, NULL);
  }
}

static void *idle(void *is_careless) {
  if (is_careless) {
    pthread_setname_np(pthread_self(), "careless");
    pthread_sigmask(SIG_UNBLOCK, &reload, NULL);
  }
  for (;;) pause();
}

int main(int count, char **arguments) {
  sigemptyset(&reload);
  sigaddset(&reload, SIGHUP);
  pthread_sigmask(SIG_BLOCK, &reload, NULL);
  signalfd(-1, &reload, 0);

  pthread_attr_t small;
  pthread_attr_init(&small);
  pthread_attr_setstacksize(&small, 1 << 17);
  int churns = !strcmp(arguments[1], "churn");
  int threads = churns ? 2 : atoi(arguments[1]);
  for (int i = 0; i < threads; i++) {
    pthread_t thread;
    if (pthread_create(&thread, &small, churns ? churn : idle, i == threads / 2 ? &reload : NULL)) return 1;
  }

  puts("ready");
  fflush(stdout);
  getchar();
}
