#undef NDEBUG
#include "rig.h"
#include <assert.h>
#include <math.h>
#include <stdio.h>
#include <stdlib.h>
#include <string.h>

Design default_banner(Cut cut) { return (Design){37, 25, 0.04, cut, cloth_default_material(), false}; }

static cloth_Vec3 home(const Design *design, uint32_t point) {
  float across = point % design->columns * design->spacing, y = point / design->columns * -design->spacing;
  return design->faces_x ? (cloth_Vec3){0, y, across} : (cloth_Vec3){across, y, 0};
}

// Returns a square's two triangles, as its corners counted counterclockwise from the top left.
static const int *triangles_of(Cut cut, int column, int row) {
  static const int rising[6] = {0, 1, 3, 3, 1, 2};
  static const int turned[4][6] = {{0, 1, 2, 0, 2, 3}, {1, 2, 3, 1, 3, 0}, {2, 3, 0, 2, 0, 1}, {3, 0, 1, 3, 1, 2}};
  if (cut == ALL_RISING) return rising;
  if (cut == ALL_FALLING) return turned[0];
  return turned[(row + column + (cut == ALTERNATING_FROM_RISING)) % 4];
}

Rig make_rig(Design design) { return make_tailored_rig(design, NULL); }

Rig make_tailored_rig(Design design, const cloth_Tailoring *tailoring) {
  size_t point_count = design.columns * design.rows, index_count = 0;
  cloth_Vec3 *positions = calloc(point_count, sizeof(cloth_Vec3));
  uint32_t *indices = calloc(6 * point_count, sizeof(uint32_t));
  for (uint32_t point = 0; point < point_count; point++) {
    int column = point % design.columns, row = point / design.columns;
    positions[point] = home(&design, point);
    if (column == 0 || row == 0) continue;
    uint32_t square[4] = {point - design.columns - 1, point - 1, point, point - design.columns};
    for (int k = 0; k < 6; k++) indices[index_count++] = square[triangles_of(design.cut, column, row)[k]];
  }

  cloth_Vec3Slice points = {positions, point_count};
  cloth_U32Slice triangles = {indices, index_count};
  cloth_ClothOrBadCloth made = tailoring ? cloth_Cloth_new_tailored(points, triangles, &design.material, tailoring)
                                         : cloth_Cloth_new(points, triangles, &design.material);
  assert(made.kind == cloth_ClothOrBadCloth_ok);
  free(positions);
  free(indices);
  return (Rig){.design = design, .cloth = made.ok, .pins = calloc(point_count, sizeof(cloth_Pin)), .gustiness = 0.15f};
}

void drop_rig(Rig *rig) {
  cloth_drop_Cloth(&rig->cloth);
  if (rig->ticks > 0) cloth_drop_Tick(&rig->last);
  free(rig->pins);
}

void print_rig(const Rig *rig) {
  printf("  %d by %d points, cut %d, facing %c, with %zu pins", rig->design.columns, rig->design.rows, rig->design.cut,
         rig->design.faces_x ? 'x' : 'z', rig->pin_count);
  if (rig->pin_count > 0) printf(" from %u to %u", rig->pins[0].point, rig->pins[rig->pin_count - 1].point);
  printf(", in a wind of (%g, %g, %g). First tear at tick %d.\n", rig->wind.x, rig->wind.y, rig->wind.z,
         rig->first_tear);
}

cloth_Pin *pin_point(Rig *rig, uint32_t point) {
  rig->pins[rig->pin_count] = (cloth_Pin){.point = point, .position = home(&rig->design, point)};
  return &rig->pins[rig->pin_count++];
}

void pin_row(Rig *rig, int row) {
  for (int column = 0; column < rig->design.columns; column++) pin_point(rig, row * rig->design.columns + column);
}

void pin_column(Rig *rig, int column) {
  for (int row = 0; row < rig->design.rows; row++) pin_point(rig, row * rig->design.columns + column);
}

void step_rig(Rig *rig, cloth_Vec3 wind, const cloth_Sphere *sphere) {
  step_among(rig, wind, (cloth_SphereSlice){sphere, sphere != NULL});
}

void step_among(Rig *rig, cloth_Vec3 wind, cloth_SphereSlice spheres) {
  cloth_Scene scene = {.seconds = 1.0f / 60, .gravity = {0, -9.8f, 0}, .wind = {wind, rig->gustiness},
                       .pins = {rig->pins, rig->pin_count}, .spheres = spheres};
  cloth_TickOrBadStep tick = cloth_Cloth_step(&rig->cloth, &scene);
  assert(tick.kind == cloth_TickOrBadStep_ok);
  for (size_t i = 0; i < rig->pin_count; i++) {
    assert(memcmp(&tick.ok.positions.data[rig->pins[i].point], &rig->pins[i].position, sizeof(cloth_Vec3)) == 0);
  }

  rig->speed = 0;
  for (size_t point = 0; point < rig->last.positions.size; point++) {
    rig->speed = fmax(rig->speed, 60 * distance(rig->last.positions.data[point], tick.ok.positions.data[point]));
  }

  if (rig->ticks++ > 0) cloth_drop_Tick(&rig->last);
  rig->last = tick.ok;
  rig->wind = wind;
  if (!rig->first_tear && tick.ok.splits.size > 0) rig->first_tear = rig->ticks;
}

double depth_in(const Rig *rig, cloth_Sphere sphere) {
  cloth_Vec3Slice positions = cloth_Cloth_positions(&rig->cloth);
  double depth = 0;
  for (size_t point = 0; point < positions.size; point++) {
    depth = fmax(depth, sphere.radius - distance(positions.data[point], sphere.to));
  }
  return depth;
}

double distance(cloth_Vec3 a, cloth_Vec3 b) {
  double x = (double)a.x - b.x, y = (double)a.y - b.y, z = (double)a.z - b.z;
  return sqrt(x * x + y * y + z * z);
}

uint32_t piece_at(const Rig *rig, uint32_t point) {
  cloth_U32Slice indices = cloth_Cloth_indices(&rig->cloth);
  for (size_t corner = 0; corner < indices.size; corner++) {
    if (indices.data[corner] == point) return cloth_Cloth_piece_numbers(&rig->cloth).data[corner / 3];
  }
  abort();
}
