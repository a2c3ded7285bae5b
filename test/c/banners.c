#include "banners.h"
#include <float.h>
#include <stdio.h>

Design default_banner(Cut cut) { return (Design){37, 25, 0.04, cut, cloth_default_material(), false}; }

static cloth_Vec3 home(const Design *design, uint32_t point) {
  float across = point % design->columns * design->spacing, y = point / design->columns * -design->spacing;
  return design->faces_x ? (cloth_Vec3){0, y, across} : (cloth_Vec3){across, y, 0};
}

// Returns a square's two triangles, as its corners counted counterclockwise from the top left.
static const int *triangles_of(Cut cut, int column, int row) {
  static const int rising[6] = {0, 1, 3, 3, 1, 2};
  static const int turned[4][6] = {{0, 1, 2, 0, 2, 3}, {1, 2, 3, 1, 3, 0}, {2, 3, 0, 2, 0, 1}, {3, 0, 1, 3, 1, 2}};
  if (cut == ALL_RISING) return rising;
  if (cut == ALL_FALLING) return turned[0];
  return turned[(row + column + (cut == ALTERNATING_FROM_RISING)) % 4];
}

Rig make_banner(Design design) { return make_tailored_banner(design, NULL); }

Rig make_tailored_banner(Design design, const cloth_Tailoring *tailoring) {
  Grid grid = new_grid(design.columns, design.rows);
  snprintf(grid.name, sizeof grid.name, "A banner with cut %d, facing %c", design.cut, design.faces_x ? 'x' : 'z');
  for (int point = 0; point < design.columns * design.rows; point++) {
    int column = point % design.columns, row = point / design.columns;
    grid.positions[point] = home(&design, point);
    if (column == 0 || row == 0) continue;
    uint32_t square[4] = {point - design.columns - 1, point - 1, point, point - design.columns};
    for (int k = 0; k < 6; k++) grid.indices[grid.index_count++] = square[triangles_of(design.cut, column, row)[k]];
  }
  return make_rig(grid, &design.material, tailoring);
}

Rig hang_banner(Design design, int gap) {
  Rig rig = make_banner(design);
  pin_hooks(&rig, gap);
  return rig;
}

bool is_in_hem(uint32_t point) { return point % COLUMNS < HEM || point % COLUMNS >= COLUMNS - HEM; }

cloth_Seam middle_seam(float strength) {
  static uint32_t points[ROWS];
  for (int row = 0; row < ROWS; row++) points[row] = row * COLUMNS + COLUMNS / 2;
  return (cloth_Seam){.points = {points, ROWS}, .strength = strength};
}

Rig make_hemmed_banner(Cut cut, float strength, const cloth_Seam *seam) {
  float strengths[POINTS];
  for (uint32_t point = 0; point < POINTS; point++) strengths[point] = is_in_hem(point) ? FLT_MAX : strength;
  cloth_Tailoring tailoring = {.strengths = {true, {strengths, POINTS}}, .seams = {seam, seam != NULL}};
  return make_tailored_banner(default_banner(cut), &tailoring);
}

void pin_poles(Rig *rig) {
  pin_column(rig, 0);
  pin_column(rig, COLUMNS - 1);
}

void pull_pole(Rig *rig) {
  for (int row = 0; row < ROWS; row++) rig->pins[ROWS + row].position.x = 1.44 + (rig->ticks + 1) / 120.0;
  step_rig(rig, STILL_AIR, NULL);
}
