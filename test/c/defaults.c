// Tests that a banner of the default material hangs and flaps without tearing, and still rips when
// it's snagged or hit. The argument says how its squares are cut.
#include <math.h>
#include <stdio.h>
#include <stdlib.h>
#include <string.h>
#include "banners.h"
#include "harness.h"

enum { TOP_MIDDLE = 18, FREE_EDGE_MIDDLE = 480, SNAG = 536 };
enum { LONG_RUN = 1200 };  // In ticks.

static void hang_by_corners(Cut cut, uint32_t corner, uint32_t other, cloth_Vec3 wind) {
  Rig rig = make_banner(default_banner(cut));
  pin_point(&rig, corner);
  pin_point(&rig, other);
  while (rig.ticks < LONG_RUN) step_rig(&rig, wind, NULL);
  expect(!rig.first_tear, &rig, "it stays whole on two corners");
  drop_rig(&rig);
}

// In the second half of the run, the free edge has to swing over `least_swing` meters, and the fastest
// point has to average `least_pace` meters a second.
static void fly(Cut cut, float speed, float least_swing, float least_pace) {
  Rig rig = make_banner(default_banner(cut));
  pin_column(&rig, 0);
  cloth_Vec3 wind = {speed, 0, speed / 10};
  float low = INFINITY, high = -INFINITY, pace = 0;
  while (rig.ticks < LONG_RUN) {
    step_rig(&rig, wind, NULL);
    if (rig.ticks <= LONG_RUN / 2) continue;
    float z = cloth_Cloth_positions(&rig.cloth).data[FREE_EDGE_MIDDLE].z;
    pace += rig.speed / (LONG_RUN / 2);
    low = fminf(low, z);
    high = fmaxf(high, z);
  }
  expect(!rig.first_tear, &rig, "it stays whole on a pole");
  expect(high - low >= least_swing && pace >= least_pace, &rig, "it flaps");
  drop_rig(&rig);
}

static void snag(Cut cut) {
  Rig rig = make_banner(default_banner(cut));
  pin_row(&rig, 0);
  cloth_Pin *hook = pin_point(&rig, SNAG);
  for (int now = 1; now <= 240; now++) {
    hook->position = (cloth_Vec3){0.72f, -0.56f, now / 120.0f};
    step_rig(&rig, STILL_AIR, NULL);
  }
  expect(rig.first_tear && rig.first_tear <= 60, &rig, "a snag rips it within a second");
  expect(piece_at(&rig, SNAG) != piece_at(&rig, TOP_MIDDLE), &rig, "a snag tears a piece off");
  drop_rig(&rig);
}

static void hit(Cut cut) {
  Rig rig = make_banner(default_banner(cut));
  pin_poles(&rig);
  for (int now = 1; now <= 60; now++) {
    cloth_Sphere ball = {{0.7f, -0.5f, 1 - (now - 1) * 4 / 60.0f}, {0.7f, -0.5f, 1 - now * 4 / 60.0f}, 0.12f};
    step_rig(&rig, STILL_AIR, &ball);
  }
  expect(rig.first_tear >= 14, &rig, "a ball rips it");  // That's when the ball gets there.
  drop_rig(&rig);
}

int main(int argc, char **argv) {
  if (argc != 2 || (strcmp(argv[1], "rising") != 0 && strcmp(argv[1], "alternating") != 0)) {
    fprintf(stderr, "usage: defaults rising|alternating\n");
    return 2;
  }

  Cut cut = strcmp(argv[1], "rising") == 0 ? ALL_RISING : ALTERNATING;
  cloth_Material material = cloth_default_material();
  expect(material.strength == 0.25f && material.ticks_to_tear == 2, NULL,
         "it tears after 2 ticks beyond a strain of 0.25");

  hang_by_corners(cut, TOP_LEFT, BOTTOM_LEFT, STILL_AIR);
  hang_by_corners(cut, TOP_LEFT, BOTTOM_LEFT, (cloth_Vec3){6, 0, 0.6f});
  hang_by_corners(cut, TOP_LEFT, TOP_RIGHT, (cloth_Vec3){6, 0, 0.6f});
  hang_by_corners(cut, TOP_LEFT, TOP_RIGHT, (cloth_Vec3){0, 0, 3});
  fly(cut, 0.5f, 0, 0);
  fly(cut, 2, 0, 0);
  fly(cut, 6, 0.3f, 6);
  fly(cut, 12, 0, 0);
  snag(cut);
  hit(cut);
  return exit_status();
}
