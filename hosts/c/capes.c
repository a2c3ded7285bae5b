// Tests that cloth that starts partly inside a sphere just settles, and still rips if it's snagged
// meanwhile.
#include <math.h>
#include <stdio.h>
#include <string.h>
#include "rig.h"

enum { MOST_POINTS = 37 * 25, SNAG = 526 };
static const double ROUNDING = 1e-5, LONGEST_MOVE = 0.05;  // In meters.
static const cloth_Vec3 STILL_AIR = {0, 0, 0};

static int failures;

static void expect(bool holds, const Rig *rig, const char *what) {
  if (holds) return;
  failures++;
  printf("Failed: %s. Cut %d, %d columns, first tear at tick %d.\n", what, rig->design.cut, rig->design.columns,
         rig->first_tear);
}

static cloth_Sphere still(cloth_Vec3 center, float radius) { return (cloth_Sphere){center, center, radius}; }

static void settle(Cut cut, int columns, cloth_SphereSlice spheres) {
  Design design = default_banner(cut);
  design.columns = columns;
  Rig rig = make_rig(design);
  pin_row(&rig, 0);

  cloth_Vec3 before[MOST_POINTS];
  double deepest = 0, farthest = 0;
  while (rig.ticks < 240) {
    memcpy(before, cloth_Cloth_positions(&rig.cloth).data, columns * design.rows * sizeof(cloth_Vec3));
    step_among(&rig, STILL_AIR, spheres);
    for (size_t i = 0; i < spheres.size; i++) deepest = fmax(deepest, depth_in(&rig, spheres.data[i]));
    if (rig.ticks == 1) continue;

    cloth_Vec3Slice after = cloth_Cloth_positions(&rig.cloth);
    for (int point = 0; point < columns * design.rows; point++) {
      farthest = fmax(farthest, distance(before[point], after.data[point]));
    }
  }

  expect(!rig.first_tear, &rig, "it stays whole");
  expect(deepest <= ROUNDING, &rig, "no point ends a tick inside a sphere");
  expect(farthest <= LONGEST_MOVE, &rig, "no point moves over 5 cm in a tick, after the first");
  drop_rig(&rig);
}

static void snag(Cut cut, cloth_Sphere sphere) {
  Rig rig = make_rig(default_banner(cut));
  pin_row(&rig, 0);
  cloth_Pin *hook = pin_point(&rig, SNAG);
  while (rig.ticks < 60) {
    hook->position.z += 1 / 120.0f;
    step_rig(&rig, STILL_AIR, &sphere);
  }
  expect(rig.first_tear > 10, &rig, "a snag rips it, once it's taut");
  drop_rig(&rig);
}

int main(void) {
  cloth_Sphere wearer[] = {still((cloth_Vec3){0.28f, -0.3f, -0.1f}, 0.2f), still((cloth_Vec3){0.28f, -0.55f, -0.1f}, 0.2f)};
  cloth_Sphere boulder = still((cloth_Vec3){0.71f, -0.47f, -0.15f}, 0.3f);
  for (Cut cut = ALL_RISING; cut <= ALTERNATING; cut++) {
    settle(cut, 15, (cloth_SphereSlice){wearer, 2});
    settle(cut, 37, (cloth_SphereSlice){&boulder, 1});
    snag(cut, boulder);
  }

  // This one catches just the side of a cape, which then snaps into a fold.
  cloth_Sphere shoulder = still((cloth_Vec3){0, -0.72f, -0.139f}, 0.278f);
  settle(ALL_RISING, 15, (cloth_SphereSlice){&shoulder, 1});

  // These are in the cloth's plane: a ball under its hem, a floor, and a ball at its side.
  cloth_Sphere at_edge[] = {still((cloth_Vec3){0.72f, -1.06f, 0}, 0.2f), still((cloth_Vec3){0.72f, -10.81f, 0}, 10),
                            still((cloth_Vec3){1.84f, -0.64f, 0}, 0.5f)};
  for (int i = 0; i < 3; i++) settle(ALL_RISING, 37, (cloth_SphereSlice){&at_edge[i], 1});
  return failures > 0;
}
