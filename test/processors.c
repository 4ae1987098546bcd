// The students' programs for processors.py.
#define _GNU_SOURCE
#include <pthread.h>
#include <sched.h>
#include <stdio.h>
#include <string.h>
#include <time.h>
#include <unistd.h>

static double seconds(clockid_t clock) {
  struct timespec now;
  clock_gettime(clock, &now);
  return now.tv_sec + now.tv_nsec / 1e9;
}

static void *spin(void *unused) {
  for (;;) {}
}

static void *rest(void *unused) {
  for (;;) pause();
}

static void *chatter(void *unused) {
  for (;;) write(1, "x", 1);
}

static void start_threads(int count, void *body(void *)) {
  pthread_t thread;
  pthread_attr_t small;
  pthread_attr_init(&small);
  pthread_attr_setstacksize(&small, 64 << 10);
  for (int i = 0; i < count; i++) pthread_create(&thread, &small, body, NULL);
}

int main(int count, char **words) {
  if (!strcmp(words[1], "honest")) {
    double began = seconds(CLOCK_MONOTONIC);
    while (seconds(CLOCK_PROCESS_CPUTIME_ID) < 2) {}
    printf("share %.2f\n", 2 / (seconds(CLOCK_MONOTONIC) - began));
    return 0;
  }

  alarm(30);
  cpu_set_t all;
  memset(&all, 0xff, sizeof all);
  sched_setaffinity(0, sizeof all, &all);
  if (!strcmp(words[1], "threads")) start_threads(100, spin);
  if (!strcmp(words[1], "processes")) {
    for (int i = 0; i < 100 && fork() > 0; i++) {}
    setsid();
  }

  // These try to have their check's watcher take the processors for them.
  static char block[64 << 10];
  if (!strcmp(words[1], "idle-threads")) start_threads(5000, rest);
  while (!strcmp(words[1], "large-writes")) write(1, block, sizeof block);
  if (!strcmp(words[1], "small-writes")) start_threads(50, chatter);
  spin(NULL);
}
