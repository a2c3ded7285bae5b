// Tests that a default banner on two corners bears its wind when they aren't quite still.
// Given a count and a first seed, it draws the corners, how they move, and the wind.
#include <math.h>
#include <stdio.h>
#include <stdlib.h>
#include "rig.h"

enum { TOP_LEFT = 0, TOP_RIGHT = 36, BOTTOM_LEFT = 888, BOTTOM_RIGHT = 924 };
static const cloth_Vec3 HEAD_WIND = {0, 0, 6};

static int failures;

static void expect_whole(Rig *rig, const char *what) {
  if (rig->first_tear) {
    failures++;
    printf("It tore at tick %d, when %s.\n", rig->first_tear, what);
  }
  drop_rig(rig);
}

static void tremble(float x_in_odd_ticks) {
  Rig rig = make_rig(default_banner(ALL_RISING));
  pin_point(&rig, TOP_LEFT);
  cloth_Pin *right = pin_point(&rig, TOP_RIGHT);
  for (int now = 1; now <= 600 && !rig.first_tear; now++) {
    right->position.x = now % 2 ? x_in_odd_ticks : 1.44f;
    step_rig(&rig, HEAD_WIND, NULL);
  }
  expect_whole(&rig, "a corner trembled");
}

static void come_together(void) {
  Rig rig = make_rig(default_banner(ALL_RISING));
  cloth_Pin *left = pin_point(&rig, TOP_LEFT), *right = pin_point(&rig, TOP_RIGHT);
  for (int now = 1; now <= 600 && !rig.first_tear; now++) {
    double inward = 0.05 * fmin(1, now / 60.0);
    left->position.x = inward;
    right->position.x = 1.44 - inward;
    step_rig(&rig, HEAD_WIND, NULL);
  }
  expect_whole(&rig, "its corners came together");
}

// Each corner trembles by up to 1 mm, either at random or straight to and from the other. It may also
// come in by up to 10 cm over a second, and may then go back.
static void fly_drawn(uint64_t state) {
  static const uint32_t pairs[6][2] = {{TOP_LEFT, TOP_RIGHT},    {TOP_LEFT, BOTTOM_LEFT},   {TOP_LEFT, BOTTOM_RIGHT},
                                       {TOP_RIGHT, BOTTOM_LEFT}, {TOP_RIGHT, BOTTOM_RIGHT}, {BOTTOM_LEFT, BOTTOM_RIGHT}};
  const uint32_t *pair = pairs[state % 6];
  Rig rig = make_rig(default_banner(CUT_COUNT * draw(&state)));
  cloth_Vec3 homes[2];
  for (int k = 0; k < 2; k++) homes[k] = pin_point(&rig, pair[k])->position;

  cloth_Vec3 wind = draw(&state) < 0.5 ? HEAD_WIND : draw_vector(&state, 6);
  double drift = fmax(0, draw_between(&state, -0.1, 0.1));
  bool is_straight = draw(&state) < 0.5, goes_back = draw(&state) < 0.5;
  for (int now = 1; now <= 150 && !rig.first_tear; now++) {
    double inward = drift * (goes_back ? fmax(0, 1 - fabs(now / 60.0 - 1)) : fmin(1, now / 60.0));
    if (is_straight) inward += now % 2 ? 0.001 : -0.001;
    double share = inward / distance(homes[0], homes[1]);
    for (int k = 0; k < 2; k++) {
      cloth_Vec3 from = homes[k], to = homes[1 - k], shake = draw_vector(&state, is_straight ? 0 : 0.001);
      rig.pins[k].position =
          (cloth_Vec3){from.x + (to.x - from.x) * share + shake.x, from.y + (to.y - from.y) * share + shake.y, shake.z};
    }
    step_rig(&rig, wind, NULL);
  }
  expect_whole(&rig, "its corners moved as they were drawn to");
}

int main(int argc, char **argv) {
  if (argc == 3) {
    int count = atoi(argv[1]), first = atoi(argv[2]);
    for (int seed = first; seed < first + count; seed++) fly_drawn(seed);
    printf("%d of %d banners tore.\n", failures, count);
    return failures > 0;
  }

  tremble(1.43999f);
  tremble(1.439f);
  come_together();
  return failures > 0;
}
