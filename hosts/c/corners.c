// Tests that a default banner on two corners bears its wind when they aren't quite still.
#include <math.h>
#include <stdio.h>
#include "rig.h"

enum { TOP_LEFT = 0, TOP_RIGHT = 36 };
static const cloth_Vec3 HEAD_WIND = {0, 0, 6};

static int failures;

static void expect_whole(Rig *rig, const char *what) {
  if (rig->first_tear) {
    failures++;
    printf("It tore at tick %d, when %s.\n", rig->first_tear, what);
  }
  drop_rig(rig);
}

static void tremble(float x_in_odd_ticks) {
  Rig rig = make_rig(default_banner(ALL_RISING));
  pin_point(&rig, TOP_LEFT);
  cloth_Pin *right = pin_point(&rig, TOP_RIGHT);
  for (int now = 1; now <= 600 && !rig.first_tear; now++) {
    right->position.x = now % 2 ? x_in_odd_ticks : 1.44f;
    step_rig(&rig, HEAD_WIND, NULL);
  }
  expect_whole(&rig, "a corner trembled");
}

static void come_together(void) {
  Rig rig = make_rig(default_banner(ALL_RISING));
  cloth_Pin *left = pin_point(&rig, TOP_LEFT), *right = pin_point(&rig, TOP_RIGHT);
  for (int now = 1; now <= 600 && !rig.first_tear; now++) {
    double inward = 0.05 * fmin(1, now / 60.0);
    left->position.x = inward;
    right->position.x = 1.44 - inward;
    step_rig(&rig, HEAD_WIND, NULL);
  }
  expect_whole(&rig, "its corners came together");
}

int main(void) {
  tremble(1.43999f);
  tremble(1.439f);
  come_together();
  return failures > 0;
}
