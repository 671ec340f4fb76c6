// A process with a thread in sigwait. It prints "ready", and runs until it's killed.
//
//     sigwaiter gateway  ignores SIGHUP and waits for SIGUSR1, which another thread leaves unblocked
//     sigwaiter timer    handles SIGHUP, and has a timer for which the C library keeps a thread
#define _GNU_SOURCE
#include <pthread.h>
#include <signal.h>
#include <stdio.h>
#include <string.h>
#include <time.h>
#include <unistd.h>

static void handle(int signal) {}

static void tick(union sigval unused) {}

static void *idle(void *unused) {
  for (;;) pause();
}

static void say_ready(void) {
  puts("ready");
  fflush(stdout);
}

int main(int count, char **arguments) {
  if (!strcmp(arguments[1], "timer")) {
    signal(SIGHUP, handle);
    timer_t timer;
    struct sigevent event = {.sigev_notify = SIGEV_THREAD, .sigev_notify_function = tick};
    if (timer_create(CLOCK_MONOTONIC, &event, &timer)) return 1;
    say_ready();
    idle(NULL);
  }

  signal(SIGHUP, SIG_IGN);
  pthread_t library;
  pthread_create(&library, NULL, idle, NULL);
  pthread_setname_np(library, "modbus-poll");

  sigset_t reload;
  sigemptyset(&reload);
  sigaddset(&reload, SIGUSR1);
  pthread_sigmask(SIG_BLOCK, &reload, NULL);
  say_ready();
  for (;;) sigwaitinfo(&reload, NULL);
}
