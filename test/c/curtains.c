// Tests that a flat curtain folds when it's gathered in still air, and stays flat if it only hangs.
#include <math.h>
#include "banners.h"
#include "harness.h"

// Returns how far it is from the front of the folds to their back.
static float depth_of_folds(const Rig *rig, Design design) {
  cloth_Vec3Slice positions = cloth_Cloth_positions(&rig->cloth);
  float low = INFINITY, high = -INFINITY;
  for (size_t point = 0; point < positions.size; point++) {
    float out = design.faces_x ? positions.data[point].x : positions.data[point].z;
    low = fminf(low, out);
    high = fmaxf(high, out);
  }
  return high - low;
}

// Slides the hooks together over two seconds, by `share` of the width.
static void gather(Design design, int gap, double share) {
  Rig rig = hang_banner(design, gap);
  for (int now = 1; now <= 300; now++) {
    for (cloth_Pin *hook = rig.pins; hook < rig.pins + rig.pin_count; hook++) {
      float *across = design.faces_x ? &hook->position.z : &hook->position.x;
      *across = hook->point * design.spacing * (1 - share * fmin(1, now / 120.0));
    }
    step_rig(&rig, STILL_AIR, NULL);
  }
  expect(!rig.first_tear, &rig, "it stays whole when it's gathered");
  expect(depth_of_folds(&rig, design) >= 0.05f, &rig, "it folds when it's gathered");
  drop_rig(&rig);
}

static void leave_hanging(Design design, int gap) {
  Rig rig = hang_banner(design, gap);
  while (rig.ticks < 600) step_rig(&rig, STILL_AIR, NULL);
  expect(!rig.first_tear && depth_of_folds(&rig, design) <= 0.001f, &rig, "it stays whole and flat if it only hangs");
  drop_rig(&rig);
}

int main(void) {
  for (Cut cut = ALL_RISING; cut <= ALTERNATING; cut++) {
    Design design = default_banner(cut);
    leave_hanging(design, 1);
    leave_hanging(design, 36);
    for (int turns = 0; turns < 2; turns++) {
      design.faces_x = turns;
      gather(design, 6, 0.7);
      gather(design, 36, 0.3);
      gather(design, 2, 0.9);  // README.md says that hooks may be this close.
    }
  }
  return exit_status();
}
