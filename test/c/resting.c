// Tests that default cloth that only hangs from still pins, in still air, comes to rest and stays so.
// Given a count and a first seed, it tries random shapes.
#include <math.h>
#include <stdio.h>
#include <stdlib.h>
#include "banners.h"
#include "harness.h"

static const double RESTING_SPEED = 0.01;  // In meters per second.

typedef enum { CHECKERED, MATCHING, STRIPED, SCATTERED } Diagonals;

// A tube that hangs from its top row, or a cape that's part of one.
typedef struct {
  int columns, rows;
  double radius;
  double flare;      // How much the radius grows with each row.
  double left_open;  // The share of the circle that a cape leaves out. Near 1, it's all but flat.
  Diagonals diagonals;
  int skipped;  // How many points hang free between each two pins.
  bool is_puffed, is_weightless;
} Skirt;

static Rig hang_skirt(Skirt skirt) {
  Grid grid = new_grid(skirt.columns, skirt.rows);
  snprintf(grid.name, sizeof grid.name, "A skirt of radius %g", skirt.radius);
  size_t point_count = skirt.columns * skirt.rows;
  uint64_t state = point_count;
  for (uint32_t a = 0; a < point_count; a++) {
    int column = a % skirt.columns, row = a / skirt.columns;
    double angle = 2 * M_PI * (1 - skirt.left_open) * column / skirt.columns, radius = skirt.radius + skirt.flare * row;
    grid.positions[a] = (cloth_Vec3){radius * cos(angle), -0.04 * row, radius * sin(angle)};
    if (row == skirt.rows - 1 || (column == skirt.columns - 1 && skirt.left_open > 0)) continue;

    uint32_t d = row * skirt.columns + (column + 1) % skirt.columns, b = a + skirt.columns, c = d + skirt.columns;
    uint32_t squares[2][6] = {{a, b, d, d, b, c}, {a, b, c, a, c, d}};
    int cuts[] = {[CHECKERED] = row + column, [MATCHING] = 0, [STRIPED] = row, [SCATTERED] = 2 * random_share(&state)};
    for (int k = 0; k < 6; k++) grid.indices[grid.index_count++] = squares[cuts[skirt.diagonals] % 2][k];
  }

  cloth_Material material = cloth_default_material();
  Rig rig = make_rig(grid, &material, NULL);
  pin_hooks(&rig, 1 + skirt.skipped);
  if (skirt.is_weightless) rig.gravity.y = 0;
  return rig;
}

// Runs it for `ticks`, and expects it to be at rest from tick `rests_from` on. A puff is a steady
// wind of 1 m/s, for the first half second.
static void come_to_rest(Rig rig, bool is_puffed, int rests_from, int ticks) {
  rig.gustiness = 0;
  double fastest = 0;
  while (rig.ticks < ticks) {
    step_rig(&rig, (cloth_Vec3){0, 0, is_puffed && rig.ticks < 30}, NULL);
    if (rig.ticks >= rests_from) fastest = fmax(fastest, rig.speed);
  }

  expect(!rig.first_tear, &rig, "it stays whole");
  expect(fastest <= RESTING_SPEED, &rig, "it comes to rest, but it moved at %.3f m/s", fastest);
  drop_rig(&rig);
}

static void rest_skirt(Skirt skirt, int ticks) { come_to_rest(hang_skirt(skirt), skirt.is_puffed, 601, ticks); }

static Skirt random_skirt(uint64_t state) {
  Skirt skirt = {0};
  skirt.columns = 2 * (int)random_between(&state, 4, 21);
  skirt.rows = random_between(&state, 3, 15);
  skirt.left_open = fmax(0, random_between(&state, -1, 1));
  skirt.radius = skirt.columns * random_between(&state, 0.025, 0.06) / (2 * M_PI * (1 - skirt.left_open));
  skirt.flare = fmax(0, random_between(&state, -0.02, 0.012));
  skirt.diagonals = fmax(0, random_between(&state, -2, 4));
  skirt.skipped = fmax(0, random_between(&state, -4, 4));
  skirt.is_puffed = random_share(&state) < 0.5;
  skirt.is_weightless = random_share(&state) < 0.2;
  return skirt;
}

static void rest_at_random(uint64_t seed) { rest_skirt(random_skirt(seed), 1200); }

int main(int argc, char **argv) {
  if (argc == 3) {
    try_seeds(atoi(argv[1]), atoi(argv[2]), rest_at_random);
    return exit_status();
  }

  Skirt skirts[] = {
      {.columns = 24, .rows = 10, .radius = 0.15},
      {.columns = 32, .rows = 20, .radius = 0.2},
      {.columns = 40, .rows = 10, .radius = 0.25},
      {.columns = 24, .rows = 10, .radius = 0.15, .is_puffed = true},
      {.columns = 24, .rows = 10, .radius = 0.15, .is_puffed = true, .is_weightless = true},
  };

  for (size_t i = 0; i < sizeof skirts / sizeof *skirts; i++) rest_skirt(skirts[i], 3600);

  Rig banner = make_banner(default_banner(ALL_RISING));
  pin_point(&banner, TOP_LEFT);
  pin_point(&banner, BOTTOM_LEFT);
  come_to_rest(banner, true, 1801, 3600);
  return exit_status();
}
