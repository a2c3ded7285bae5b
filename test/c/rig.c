#undef NDEBUG
#include "rig.h"
#include <assert.h>
#include <math.h>
#include <stdio.h>
#include <stdlib.h>
#include <string.h>

Grid new_grid(int columns, int rows) {
  size_t count = columns * rows;
  return (Grid){columns, rows, .positions = calloc(count, sizeof(cloth_Vec3)),
                .indices = calloc(6 * count, sizeof(uint32_t))};
}

Rig make_rig(Grid grid, const cloth_Material *material, const cloth_Tailoring *tailoring) {
  cloth_Vec3Slice points = {grid.positions, grid.columns * grid.rows};
  cloth_U32Slice triangles = {grid.indices, grid.index_count};
  cloth_ClothOrBadCloth made = tailoring ? cloth_Cloth_new_tailored(points, triangles, material, tailoring)
                                         : cloth_Cloth_new(points, triangles, material);
  assert(made.kind == cloth_ClothOrBadCloth_ok);
  return (Rig){.grid = grid, .cloth = made.ok, .pins = calloc(points.size, sizeof(cloth_Pin)),
               .gravity = {0, -9.8f, 0}, .gustiness = 0.15f};
}

void drop_rig(Rig *rig) {
  cloth_drop_Cloth(&rig->cloth);
  if (rig->ticks > 0) cloth_drop_Tick(&rig->last);
  free(rig->pins);
  free(rig->grid.positions);
  free(rig->grid.indices);
}

void print_rig(const Rig *rig) {
  printf("  %s, of %d by %d points, with %zu pins", rig->grid.name, rig->grid.columns, rig->grid.rows, rig->pin_count);
  if (rig->pin_count > 0) printf(" from %u to %u", rig->pins[0].point, rig->pins[rig->pin_count - 1].point);
  printf(", in a wind of (%g, %g, %g). First tear at tick %d.\n", rig->wind.x, rig->wind.y, rig->wind.z,
         rig->first_tear);
}

cloth_Pin *pin_point(Rig *rig, uint32_t point) {
  rig->pins[rig->pin_count] = (cloth_Pin){.point = point, .position = rig->grid.positions[point]};
  return &rig->pins[rig->pin_count++];
}

void pin_row(Rig *rig, int row) {
  for (int column = 0; column < rig->grid.columns; column++) pin_point(rig, row * rig->grid.columns + column);
}

void pin_column(Rig *rig, int column) {
  for (int row = 0; row < rig->grid.rows; row++) pin_point(rig, row * rig->grid.columns + column);
}

void pin_hooks(Rig *rig, int gap) {
  for (int column = 0; column < rig->grid.columns; column += gap) pin_point(rig, column);
}

void step_rig(Rig *rig, cloth_Vec3 wind, const cloth_Sphere *sphere) {
  step_among(rig, wind, (cloth_SphereSlice){sphere, sphere != NULL});
}

void step_among(Rig *rig, cloth_Vec3 wind, cloth_SphereSlice spheres) {
  cloth_Scene scene = {.seconds = 1.0f / 60, .gravity = rig->gravity, .wind = {wind, rig->gustiness},
                       .pins = {rig->pins, rig->pin_count}, .spheres = spheres};
  cloth_TickOrBadStep tick = cloth_Cloth_step(&rig->cloth, &scene);
  assert(tick.kind == cloth_TickOrBadStep_ok);
  for (size_t i = 0; i < rig->pin_count; i++) {
    assert(memcmp(&tick.ok.positions.data[rig->pins[i].point], &rig->pins[i].position, sizeof(cloth_Vec3)) == 0);
  }

  rig->speed = 0;
  for (size_t point = 0; point < rig->last.positions.size; point++) {
    rig->speed = fmax(rig->speed, 60 * distance(rig->last.positions.data[point], tick.ok.positions.data[point]));
  }

  if (rig->ticks++ > 0) cloth_drop_Tick(&rig->last);
  rig->last = tick.ok;
  rig->wind = wind;
  if (!rig->first_tear && tick.ok.splits.size > 0) rig->first_tear = rig->ticks;
}

void assert_same_tick(const cloth_Tick *a, const cloth_Tick *b) {
  assert(a->positions.size == b->positions.size && a->splits.size == b->splits.size);
  assert(a->changes.size == b->changes.size && a->pieces.size == b->pieces.size);
  assert(memcmp(a->positions.data, b->positions.data, a->positions.size * sizeof(cloth_Vec3)) == 0);
  for (size_t i = 0; i < a->splits.size; i++) {
    cloth_Split x = a->splits.data[i], y = b->splits.data[i];
    assert(x.point == y.point && x.source == y.source && x.is_opening == y.is_opening);
  }
  for (size_t i = 0; i < a->changes.size; i++) {
    cloth_Change x = a->changes.data[i], y = b->changes.data[i];
    assert(x.corner == y.corner && x.point == y.point);
  }
  for (size_t i = 0; i < a->pieces.size; i++) {
    const cloth_Piece *x = &a->pieces.data[i], *y = &b->pieces.data[i];
    assert(x->number == y->number && x->parent == y->parent && x->is_pinned == y->is_pinned);
    assert(x->triangles.size == y->triangles.size);
    assert(memcmp(x->triangles.data, y->triangles.data, x->triangles.size * sizeof(uint32_t)) == 0);
  }
}

double depth_in(const Rig *rig, cloth_Sphere sphere) {
  cloth_Vec3Slice positions = cloth_Cloth_positions(&rig->cloth);
  double depth = 0;
  for (size_t point = 0; point < positions.size; point++) {
    depth = fmax(depth, sphere.radius - distance(positions.data[point], sphere.to));
  }
  return depth;
}

double distance(cloth_Vec3 a, cloth_Vec3 b) {
  double x = (double)a.x - b.x, y = (double)a.y - b.y, z = (double)a.z - b.z;
  return sqrt(x * x + y * y + z * z);
}

uint32_t piece_at(const Rig *rig, uint32_t point) {
  cloth_U32Slice indices = cloth_Cloth_indices(&rig->cloth);
  for (size_t corner = 0; corner < indices.size; corner++) {
    if (indices.data[corner] == point) return cloth_Cloth_piece_numbers(&rig->cloth).data[corner / 3];
  }
  abort();
}
