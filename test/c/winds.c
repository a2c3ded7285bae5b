// Tests that a banner that only hangs or flaps doesn't tear. Each seed picks how its squares are
// cut, where it's held, and a wind from any direction, which may come only after a calm. So that
// rubber can't pass, the banner also has to rip when it's snagged. With --sewn, it has a seam down
// its middle, which mustn't open in winds up to the speed that's given.
#include <math.h>
#include <stdio.h>
#include <stdlib.h>
#include <string.h>
#include "banners.h"
#include "harness.h"

// The strongest winds that a banner has to bear, in meters per second.
static const double ON_TWO_CORNERS = 6, ON_A_POLE = 12;

// Half of the winds are at the limit. A third blow square to the cloth, which loads it the most.
static cloth_Vec3 random_wind(uint64_t *state, double limit) {
  double speed = fmin(2 * random_share(state), 1) * limit;
  double z = fmax(-1, fmin(3 * random_share(state) - 1.5, 1)), angle = 2 * M_PI * random_share(state);
  double along = speed * sqrt(1 - z * z);
  return (cloth_Vec3){along * cos(angle), along * sin(angle), speed * z};
}

// What the arguments ask for.
static struct {
  Design design;
  int ticks;
  bool is_sewn;
  cloth_Seam seam;
  double most_wind;
} options = {.most_wind = INFINITY};

static void fly_at_random(uint64_t seed) {
  uint64_t state = seed;
  Design design = options.design;
  design.cut = CUT_COUNT * random_share(&state);
  Rig rig = make_tailored_banner(design, options.is_sewn ? &(cloth_Tailoring){.seams = {&options.seam, 1}} : NULL);

  // Any ten seeds in a row try each of the six pairs of corners, and a pole along each edge.
  static const int pairs[6][2] = {{0, 1}, {0, 2}, {0, 3}, {1, 2}, {1, 3}, {2, 3}};
  int columns = design.columns, rows = design.rows, hold = seed % 10;
  uint32_t corners[4] = {0, columns - 1, columns * (rows - 1), columns * rows - 1};
  if (hold < 6) {
    for (int k = 0; k < 2; k++) pin_point(&rig, corners[pairs[hold][k]]);
  } else if (hold < 8) {
    pin_column(&rig, hold == 6 ? 0 : columns - 1);
  } else {
    pin_row(&rig, hold == 8 ? 0 : rows - 1);
  }

  cloth_Vec3 wind = random_wind(&state, fmin(hold < 6 ? ON_TWO_CORNERS : ON_A_POLE, options.most_wind));
  int calm = fmax(0, 120 * random_share(&state) - 60);
  while (rig.ticks < options.ticks && !rig.first_tear) step_rig(&rig, rig.ticks < calm ? STILL_AIR : wind, NULL);

  expect(!rig.first_tear, &rig, "it stays whole, after %d ticks of calm", calm);
  drop_rig(&rig);
}

// Hangs it from its top row, and pulls its middle out at half of its height a second.
static void snag(Design design) {
  Rig rig = make_banner(design);
  pin_row(&rig, 0);
  cloth_Pin *hook = pin_point(&rig, design.rows / 2 * design.columns + design.columns / 2);
  while (rig.ticks < 60 && !rig.first_tear) {
    hook->position.z += (design.rows - 1) * design.spacing / 120;
    step_rig(&rig, STILL_AIR, NULL);
  }
  expect(rig.first_tear, &rig, "a snag rips it");
  drop_rig(&rig);
}

int main(int argc, char **argv) {
  options.is_sewn = argc == 7 && strcmp(argv[1], "--sewn") == 0;
  if (argc != 4 && argc != 9 && !options.is_sewn) {
    fprintf(stderr, "usage: winds [--sewn STRENGTH WIND | COLUMNS ROWS SPACING STIFFNESS SUBSTEPS]"
                    " TICKS SEED_COUNT FIRST_SEED\n");
    return 2;
  }

  Design design = default_banner(ALL_RISING);
  if (argc == 9) {
    design.columns = atoi(argv[1]);
    design.rows = atoi(argv[2]);
    design.spacing = atof(argv[3]);
    design.material.stretch_stiffness = atof(argv[4]);
    design.material.substeps = atoi(argv[5]);
  }

  options.design = design;
  options.ticks = atoi(argv[argc - 3]);
  if (options.is_sewn) {
    options.seam = middle_seam(atof(argv[2]));
    options.most_wind = atof(argv[3]);
  }

  try_seeds(atoi(argv[argc - 2]), atoi(argv[argc - 1]), fly_at_random);
  snag(design);
  return exit_status();
}
