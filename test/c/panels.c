// Tests that a small panel that has come to rest steps as fast as it did while it moved.
#include <stdio.h>
#include <stdlib.h>
#include <time.h>
#include "banners.h"
#include "harness.h"

enum { MINUTE = 3600 };  // In ticks.

static Rig make_panel(int size) {
  Design design = default_banner(ALL_RISING);
  design.columns = design.rows = size;
  Rig rig = make_banner(design);
  rig.gustiness = 0;
  for (int point = 0; point < size * size; point++) {
    int column = point % size, row = point / size;
    if (column == 0 || row == 0 || column == size - 1 || row == size - 1) pin_point(&rig, point);
  }
  return rig;
}

// The wind blows for the first second. Returns how long the step took.
static double timed_step(Rig *rig) {
  struct timespec from, to;
  clock_gettime(CLOCK_MONOTONIC, &from);
  step_rig(rig, (cloth_Vec3){0, 0, rig->ticks < 60 ? 3 : 0}, NULL);
  clock_gettime(CLOCK_MONOTONIC, &to);
  return (to.tv_sec - from.tv_sec) * 1e3 + (to.tv_nsec - from.tv_nsec) / 1e6;
}

static int compare(const void *a, const void *b) {
  double left = *(const double *)a, right = *(const double *)b;
  return (left > right) - (left < right);
}

static double median(double times[MINUTE]) {
  qsort(times, MINUTE, sizeof *times, compare);
  return times[MINUTE / 2];
}

// One panel's tenth minute and another's first take turns, so that a busy machine slows both alike.
static void keep_pace(int size) {
  Rig rested = make_panel(size), fresh = make_panel(size);
  while (rested.ticks < 9 * MINUTE) timed_step(&rested);

  double first[MINUTE], tenth[MINUTE];
  for (int now = 0; now < MINUTE; now++) {
    first[now] = timed_step(&fresh);
    tenth[now] = timed_step(&rested);
  }

  drop_rig(&rested);
  drop_rig(&fresh);
  printf("A step of %d by %d points takes %.3f ms, and then %.3f ms.\n", size, size, median(first), median(tenth));
  expect(median(tenth) <= 1.5 * median(first), NULL, "it keeps its pace");
}

int main(void) {
  for (int size = 4; size <= 5; size++) keep_pace(size);
  return exit_status();
}
