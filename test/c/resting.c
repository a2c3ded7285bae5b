// Tests that default cloth that only hangs from still pins, in still air, comes to rest and stays so.
// Given a count and a first seed, it tries random shapes.
#undef NDEBUG
#include <assert.h>
#include <math.h>
#include <stdlib.h>
#include <string.h>
#include "harness.h"

enum { MOST_POINTS = 40 * 20, RESTS_FROM = 601 };
static const double RESTING_SPEED = 0.01;  // In meters per second.

typedef enum { CHECKERED, MATCHING, STRIPED, SCATTERED } Diagonals;

// A tube that hangs from its top row, or a cape that's part of one.
typedef struct {
  int columns, rows;
  double radius;
  double flare;      // How much the radius grows with each row.
  double left_open;  // The share of the circle that a cape leaves out. Near 1, it's all but flat.
  Diagonals diagonals;
  int skipped;     // How many points hang free between each two pins.
  bool is_puffed;  // By a wind of 1 m/s, for half a second.
  bool is_weightless;
} Skirt;

static cloth_Cloth make_skirt(Skirt skirt) {
  cloth_Vec3 positions[MOST_POINTS];
  uint32_t indices[6 * MOST_POINTS];
  size_t point_count = skirt.columns * skirt.rows, index_count = 0;
  uint64_t state = point_count;
  for (uint32_t a = 0; a < point_count; a++) {
    int column = a % skirt.columns, row = a / skirt.columns;
    double angle = 2 * M_PI * (1 - skirt.left_open) * column / skirt.columns, radius = skirt.radius + skirt.flare * row;
    positions[a] = (cloth_Vec3){radius * cos(angle), -0.04 * row, radius * sin(angle)};
    if (row == skirt.rows - 1 || (column == skirt.columns - 1 && skirt.left_open > 0)) continue;

    uint32_t d = row * skirt.columns + (column + 1) % skirt.columns, b = a + skirt.columns, c = d + skirt.columns;
    uint32_t squares[2][6] = {{a, b, d, d, b, c}, {a, b, c, a, c, d}};
    int cuts[] = {[CHECKERED] = row + column, [MATCHING] = 0, [STRIPED] = row, [SCATTERED] = 2 * random_share(&state)};
    for (int k = 0; k < 6; k++) indices[index_count++] = squares[cuts[skirt.diagonals] % 2][k];
  }

  cloth_Material material = cloth_default_material();
  cloth_ClothOrBadCloth made =
      cloth_Cloth_new((cloth_Vec3Slice){positions, point_count}, (cloth_U32Slice){indices, index_count}, &material);
  assert(made.kind == cloth_ClothOrBadCloth_ok);
  return made.ok;
}

static void come_to_rest(Skirt skirt, int ticks) {
  cloth_Cloth cloth = make_skirt(skirt);
  cloth_Pin pins[MOST_POINTS];
  size_t pin_count = 0;
  for (int point = 0; point < skirt.columns; point += 1 + skirt.skipped) {
    pins[pin_count++] = (cloth_Pin){.point = point, .position = cloth_Cloth_positions(&cloth).data[point]};
  }

  double fastest = 0;
  for (int now = 1; now <= ticks; now++) {
    cloth_Vec3 before[MOST_POINTS];
    memcpy(before, cloth_Cloth_positions(&cloth).data, skirt.columns * skirt.rows * sizeof(cloth_Vec3));
    cloth_Scene scene = {.seconds = 1.0f / 60, .gravity = {0, skirt.is_weightless ? 0 : -9.8f, 0},
                         .wind = {.velocity = {0, 0, skirt.is_puffed && now <= 30}}, .pins = {pins, pin_count}};
    cloth_TickOrBadStep step = cloth_Cloth_step(&cloth, &scene);
    assert(step.kind == cloth_TickOrBadStep_ok && step.ok.splits.size == 0);
    for (size_t point = 0; now >= RESTS_FROM && point < step.ok.positions.size; point++) {
      fastest = fmax(fastest, 60 * distance(before[point], step.ok.positions.data[point]));
    }
    cloth_drop_Tick(&step.ok);
  }

  cloth_drop_Cloth(&cloth);
  expect(fastest <= RESTING_SPEED, NULL, "%d rows of %d points rest, but moved at %.3f m/s", skirt.rows, skirt.columns,
         fastest);
}

static Skirt random_skirt(uint64_t state) {
  Skirt skirt = {0};
  skirt.columns = 2 * (int)random_between(&state, 4, 21);
  skirt.rows = random_between(&state, 3, 15);
  skirt.left_open = fmax(0, random_between(&state, -1, 1));
  skirt.radius = skirt.columns * random_between(&state, 0.025, 0.06) / (2 * M_PI * (1 - skirt.left_open));
  skirt.flare = fmax(0, random_between(&state, -0.02, 0.012));
  skirt.diagonals = fmax(0, random_between(&state, -2, 4));
  skirt.skipped = fmax(0, random_between(&state, -4, 4));
  skirt.is_puffed = random_share(&state) < 0.5;
  skirt.is_weightless = random_share(&state) < 0.2;
  return skirt;
}

static void rest_at_random(uint64_t seed) { come_to_rest(random_skirt(seed), 1200); }

int main(int argc, char **argv) {
  if (argc == 3) {
    try_seeds(atoi(argv[1]), atoi(argv[2]), rest_at_random);
    return exit_status();
  }

  Skirt skirts[] = {
      {.columns = 24, .rows = 10, .radius = 0.15},
      {.columns = 32, .rows = 20, .radius = 0.2},
      {.columns = 40, .rows = 10, .radius = 0.25},
      {.columns = 24, .rows = 10, .radius = 0.15, .is_puffed = true},
      {.columns = 24, .rows = 10, .radius = 0.15, .is_puffed = true, .is_weightless = true},
  };

  for (size_t i = 0; i < sizeof skirts / sizeof *skirts; i++) come_to_rest(skirts[i], 3600);
  return exit_status();
}
