// Tests that cloth just settles when a sphere appears in it, and still rips if it's snagged meanwhile.
// Given `curtains` or `flags`, a count and a first seed, it tries random spheres that are within
// README.md's limits.
#include <math.h>
#include <stdlib.h>
#include <string.h>
#include "banners.h"
#include "harness.h"

enum { SNAG = 526 };
enum { RUN = 240 };  // In ticks.
static const double ROUNDING = 1e-5;  // In meters.
static const double MOST_SPEED = 3;   // In meters per second.

static cloth_Sphere still(cloth_Vec3 center, float radius) { return (cloth_Sphere){center, center, radius}; }

static Design cape(Cut cut, int columns) {
  Design design = default_banner(cut);
  design.columns = columns;
  return design;
}

// Steps until tick `last`, and expects the cloth to stay whole and outside the spheres. Returns its
// greatest speed, after the tick in which they move it aside.
static double stay_whole(Rig *rig, cloth_SphereSlice spheres, int last) {
  double deepest = 0, fastest = 0;
  for (int first = rig->ticks + 1; rig->ticks < last;) {
    step_among(rig, STILL_AIR, spheres);
    for (size_t i = 0; i < spheres.size; i++) deepest = fmax(deepest, depth_in(rig, spheres.data[i]));
    if (rig->ticks > first) fastest = fmax(fastest, rig->speed);
  }

  expect(!rig->first_tear, rig, "it stays whole");
  expect(deepest <= ROUNDING, rig, "no point ends a tick inside a sphere");
  return fastest;
}

static void settle(Rig rig, cloth_SphereSlice spheres, int last) {
  double fastest = stay_whole(&rig, spheres, last);
  expect(fastest <= MOST_SPEED, &rig, "it just settles, but it moved at %.2f m/s", fastest);
  drop_rig(&rig);
}

// A flag that stands out from its pole topples once it's knocked, so it may go at any speed.
static void knock_flag(void) {
  Rig rig = make_banner(default_banner(ALL_RISING));
  pin_column(&rig, 0);
  cloth_Sphere sphere = still((cloth_Vec3){0.72f, -0.48f, -0.1f}, 0.2f);
  stay_whole(&rig, (cloth_SphereSlice){&sphere, 1}, 300);
  drop_rig(&rig);
}

// Pins hold the cloth inside a sphere for a tick, so it's as if that appears in the next.
static void let_go_inside(void) {
  enum { HEM_MIDDLE = 906 };
  Rig rig = make_banner(default_banner(ALL_RISING));
  for (int row = 0; row < ROWS; row++) pin_row(&rig, row);
  cloth_Sphere sphere = still((cloth_Vec3){0.72f, -0.96f, -0.1f}, 0.2f);
  step_rig(&rig, STILL_AIR, &sphere);
  double depth = sphere.radius - distance(rig.last.positions.data[HEM_MIDDLE], sphere.to);
  expect(fabs(depth - 0.1) <= ROUNDING, &rig, "a pin holds its point inside the sphere");

  rig.pin_count = COLUMNS;  // That leaves the top row.
  settle(rig, (cloth_SphereSlice){&sphere, 1}, 180);
}

static void snag(Cut cut, cloth_Sphere sphere) {
  Rig rig = hang_banner(default_banner(cut), 1);
  cloth_Pin *hook = pin_point(&rig, SNAG);
  while (rig.ticks < 60) {
    hook->position.z += 1 / 120.0f;
    step_rig(&rig, STILL_AIR, &sphere);
  }
  expect(rig.first_tear > 10, &rig, "a snag rips it, once it's taut");
  drop_rig(&rig);
}

// Returns a sphere on the cloth's face, an edge or a corner, which misses the pins. Most are as deep
// as they may be, and half of those that aren't on the face are in the cloth's plane. One that touches
// the top edge is no deeper than `most_at_top`.
static cloth_Sphere random_sphere(uint64_t *state, Design design, const Rig *rig, double most_at_top, bool is_at_top) {
  double width = (design.columns - 1) * design.spacing, height = (design.rows - 1) * design.spacing;
  for (;;) {
    double radius = random_share(state) < 0.2 ? random_between(state, 1, 10) : random_between(state, 0.02, 0.7);
    if (is_at_top) radius = most_at_top * random_between(state, 2, 5);
    double depth = fmin(radius / 2, 0.15) * fmin(1, random_between(state, 0, 4));
    if (is_at_top) depth = fmin(depth, most_at_top);

    // It comes from a place around the cloth, and reaches the nearest part of it.
    double x = random_between(state, -0.4, width + 0.4), y = random_between(state, -height - 0.4, 0.4);
    if (is_at_top) y = fmax(0, y + 0.3);
    double near_x = fmax(0, fmin(x, width)), near_y = fmax(-height, fmin(y, 0));
    bool is_in_plane = random_share(state) < 0.5 && (x != near_x || y != near_y);
    double z = is_in_plane ? 0 : pow(random_between(state, -0.7, 0.7), 3);
    double scale = (radius - depth) / hypot(hypot(x - near_x, y - near_y), z);
    cloth_Vec3 center = {near_x + (x - near_x) * scale, near_y + (y - near_y) * scale, z * scale};

    bool is_allowed = depth <= most_at_top || distance((cloth_Vec3){near_x, 0, 0}, center) > radius;
    for (size_t i = 0; i < rig->pin_count; i++) is_allowed &= distance(rig->pins[i].position, center) > radius;
    if (is_allowed) return still(center, radius);
  }
}

static void settle_at_random(uint64_t state) {
  Cut cut = CUT_COUNT * random_share(&state);
  static const int gaps[] = {1, 1, 1, 2, 3, 4, 6, 6, 12, 12};
  int columns = random_share(&state) < 0.3 ? COLUMNS : 13, gap = gaps[(int)(10 * random_share(&state))];
  Design design = cape(cut, columns);
  Rig rig = hang_banner(design, gap);
  double most_at_top = distance(rig.pins[0].position, rig.pins[1].position) / 6;
  cloth_Sphere sphere = random_sphere(&state, design, &rig, most_at_top, gap > 1 && random_share(&state) < 0.5);
  settle(rig, (cloth_SphereSlice){&sphere, 1}, RUN);
}

static void knock_flag_at_random(uint64_t state) {
  Design design = default_banner(CUT_COUNT * random_share(&state));
  Rig rig = make_banner(design);
  pin_column(&rig, 0);
  cloth_Sphere sphere = random_sphere(&state, design, &rig, INFINITY, false);
  stay_whole(&rig, (cloth_SphereSlice){&sphere, 1}, RUN);
  drop_rig(&rig);
}

int main(int argc, char **argv) {
  if (argc == 4) {
    try_seeds(atoi(argv[2]), atoi(argv[3]), strcmp(argv[1], "flags") == 0 ? knock_flag_at_random : settle_at_random);
    return exit_status();
  }

  cloth_Sphere wearer[] = {still((cloth_Vec3){0.28f, -0.3f, -0.1f}, 0.2f),
                           still((cloth_Vec3){0.28f, -0.55f, -0.1f}, 0.2f)};
  cloth_Sphere boulder = still((cloth_Vec3){0.71f, -0.47f, -0.15f}, 0.3f);
  cloth_Sphere among_seven_hooks = still((cloth_Vec3){0.6f, 0, -0.06f}, 0.12f);
  cloth_Sphere among_four_hooks = still((cloth_Vec3){0.65f, 0, -0.08f}, 0.16f);
  for (Cut cut = ALL_RISING; cut <= ALTERNATING; cut++) {
    settle(hang_banner(cape(cut, 15), 1), (cloth_SphereSlice){wearer, 2}, RUN);
    settle(hang_banner(default_banner(cut), 1), (cloth_SphereSlice){&boulder, 1}, RUN);
    settle(hang_banner(default_banner(cut), 6), (cloth_SphereSlice){&among_seven_hooks, 1}, RUN);
    settle(hang_banner(default_banner(cut), 12), (cloth_SphereSlice){&among_four_hooks, 1}, RUN);
    snag(cut, boulder);
  }

  // This one catches just the side of a cape, which then snaps into a fold.
  cloth_Sphere shoulder = still((cloth_Vec3){0, -0.72f, -0.139f}, 0.278f);
  settle(hang_banner(cape(ALL_RISING, 15), 1), (cloth_SphereSlice){&shoulder, 1}, RUN);

  // These are in the cloth's plane: a ball under its hem, a floor, and a ball at its side.
  cloth_Sphere at_edge[] = {still((cloth_Vec3){0.72f, -1.06f, 0}, 0.2f), still((cloth_Vec3){0.72f, -10.81f, 0}, 10),
                            still((cloth_Vec3){1.84f, -0.64f, 0}, 0.5f)};
  for (int i = 0; i < 3; i++) {
    settle(hang_banner(default_banner(ALL_RISING), 1), (cloth_SphereSlice){&at_edge[i], 1}, RUN);
  }

  knock_flag();
  let_go_inside();
  return exit_status();
}
