// Shoots a ball through a curtain that never tears, but is sewn from patches of 4 by 4 squares. It
// has to come apart into whole patches. The argument is the number of patches along a side.
#undef NDEBUG
#include <assert.h>
#include <float.h>
#include <stdio.h>
#include <stdlib.h>
#include <time.h>
#include "banners.h"

enum { PATCH = 4, TICKS = 40 };

int main(int argc, char **argv) {
  assert(argc == 2 && atoi(argv[1]) >= 16);  // A smaller one may just be slit.
  size_t lines = atoi(argv[1]) + 1, side = (lines - 1) * PATCH + 1;
  float *strengths = calloc(side * side, sizeof(float));
  for (size_t point = 0; point < side * side; point++) strengths[point] = FLT_MAX;

  uint32_t *chains = calloc(2 * lines * side, sizeof(uint32_t));
  cloth_Seam *seams = calloc(2 * lines, sizeof(cloth_Seam));
  for (size_t seam = 0; seam < 2 * lines; seam++) {
    size_t line = seam / 2 * PATCH;
    for (size_t i = 0; i < side; i++) chains[seam * side + i] = seam % 2 ? line * side + i : i * side + line;
    seams[seam] = (cloth_Seam){.points = {chains + seam * side, side}, .strength = 0.15f};
  }

  Design design = default_banner(ALL_RISING);
  design.columns = design.rows = side;
  clock_t start = clock();
  Rig rig = make_tailored_banner(design, &(cloth_Tailoring){{true, {strengths, side * side}}, {seams, 2 * lines}});
  clock_t made = clock();
  free(strengths);
  free(chains);
  free(seams);

  pin_row(&rig, 0);
  pin_row(&rig, side - 1);
  float width = (side - 1) * design.spacing, speed = width / 40;
  size_t openings = 0, pieces = 0;
  for (int now = 1; now <= TICKS; now++) {
    cloth_Sphere ball = {{width / 2, -width / 2, speed * (now - 12)}, {width / 2, -width / 2, speed * (now - 11)}, width / 4};
    step_rig(&rig, STILL_AIR, &ball);
    for (size_t i = 0; i < rig.last.splits.size; i++, openings++) assert(rig.last.splits.data[i].is_opening);
    for (size_t i = 0; i < rig.last.pieces.size; i++, pieces++) {
      assert(rig.last.pieces.data[i].triangles.size % (2 * PATCH * PATCH) == 0);
    }
  }

  assert(pieces > 0);
  printf("%zu triangles: %zu openings, %zu pieces, %.0f ms to make, %.2f ms a step\n", 2 * (side - 1) * (side - 1), openings,
         pieces, 1000.0 * (made - start) / CLOCKS_PER_SEC, 1000.0 * (clock() - made) / CLOCKS_PER_SEC / TICKS);
  drop_rig(&rig);
}
