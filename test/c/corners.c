// Tests that a default banner on two corners bears its wind when they aren't quite still.
// Given a count and a first seed, it tries random corners, movements and winds.
#include <math.h>
#include <stdlib.h>
#include "banners.h"
#include "harness.h"

static const cloth_Vec3 HEAD_WIND = {0, 0, 6};

static void tremble(float x_in_odd_ticks) {
  Rig rig = make_banner(default_banner(ALL_RISING));
  pin_point(&rig, TOP_LEFT);
  cloth_Pin *right = pin_point(&rig, TOP_RIGHT);
  for (int now = 1; now <= 600 && !rig.first_tear; now++) {
    right->position.x = now % 2 ? x_in_odd_ticks : 1.44f;
    step_rig(&rig, HEAD_WIND, NULL);
  }
  expect(!rig.first_tear, &rig, "it stays whole when a corner trembles");
  drop_rig(&rig);
}

static void come_together(void) {
  Rig rig = make_banner(default_banner(ALL_RISING));
  cloth_Pin *left = pin_point(&rig, TOP_LEFT), *right = pin_point(&rig, TOP_RIGHT);
  for (int now = 1; now <= 600 && !rig.first_tear; now++) {
    double inward = 0.05 * fmin(1, now / 60.0);
    left->position.x = inward;
    right->position.x = 1.44 - inward;
    step_rig(&rig, HEAD_WIND, NULL);
  }
  expect(!rig.first_tear, &rig, "it stays whole when its corners come together");
  drop_rig(&rig);
}

// Each corner trembles by up to 1 mm, either at random or straight to and from the other. It may also
// come in by up to 10 cm over a second, and may then go back.
static void fly_at_random(uint64_t state) {
  static const uint32_t pairs[6][2] = {{TOP_LEFT, TOP_RIGHT},    {TOP_LEFT, BOTTOM_LEFT},   {TOP_LEFT, BOTTOM_RIGHT},
                                       {TOP_RIGHT, BOTTOM_LEFT}, {TOP_RIGHT, BOTTOM_RIGHT}, {BOTTOM_LEFT, BOTTOM_RIGHT}};
  const uint32_t *pair = pairs[state % 6];
  Rig rig = make_banner(default_banner(CUT_COUNT * random_share(&state)));
  cloth_Vec3 homes[2];
  for (int k = 0; k < 2; k++) homes[k] = pin_point(&rig, pair[k])->position;

  cloth_Vec3 wind = random_share(&state) < 0.5 ? HEAD_WIND : random_vector(&state, 6);
  double drift = fmax(0, random_between(&state, -0.1, 0.1));
  bool is_straight = random_share(&state) < 0.5, goes_back = random_share(&state) < 0.5;
  for (int now = 1; now <= 150 && !rig.first_tear; now++) {
    double inward = drift * (goes_back ? fmax(0, 1 - fabs(now / 60.0 - 1)) : fmin(1, now / 60.0));
    if (is_straight) inward += now % 2 ? 0.001 : -0.001;
    double share = inward / distance(homes[0], homes[1]);
    for (int k = 0; k < 2; k++) {
      cloth_Vec3 from = homes[k], to = homes[1 - k], shake = random_vector(&state, is_straight ? 0 : 0.001);
      rig.pins[k].position =
          (cloth_Vec3){from.x + (to.x - from.x) * share + shake.x, from.y + (to.y - from.y) * share + shake.y, shake.z};
    }
    step_rig(&rig, wind, NULL);
  }
  expect(!rig.first_tear, &rig, "it stays whole when its corners move a little");
  drop_rig(&rig);
}

int main(int argc, char **argv) {
  if (argc == 3) {
    try_seeds(atoi(argv[1]), atoi(argv[2]), fly_at_random);
    return exit_status();
  }

  tremble(1.43999f);
  tremble(1.439f);
  come_together();
  return exit_status();
}
