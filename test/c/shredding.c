// Tests the built library from C. It shreds a curtain with spheres, holds every step to the rules,
// and prints how long a step took. The argument is the number of points along a side.
#undef NDEBUG
#include <assert.h>
#include <stdio.h>
#include <stdlib.h>
#include <string.h>
#include <time.h>
#include "rig.h"

enum { TICKS = 90, SPHERES = 4 };
static const float SPACING = 0.04f;

// The engine's own record of the cloth, which it keeps from what each step returns.
typedef struct {
  size_t point_count, index_count, piece_count;
  cloth_Vec3 *homes;  // Where each point was on the uncut curtain.
  uint32_t *indices, *piece_numbers, *overstretched_for;
  int *last_weak;  // The latest tick in which each point was the end of a side that was due to tear.
} Engine;

static Engine make_curtain(uint32_t side) {
  size_t count = (size_t)(side - 1) * (side - 1) * 6, filled = 0;
  Engine engine = {
      .point_count = side * side,
      .index_count = count,
      .piece_count = 1,
      .homes = calloc(count, sizeof(cloth_Vec3)),
      .indices = calloc(count, sizeof(uint32_t)),
      .piece_numbers = calloc(count / 3, sizeof(uint32_t)),
      .overstretched_for = calloc(count, sizeof(uint32_t)),
      .last_weak = calloc(count, sizeof(int)),
  };
  for (uint32_t point = 0; point < side * side; point++) {
    engine.homes[point] = (cloth_Vec3){point % side * SPACING, point / side * -SPACING, 0};
    if (point % side == 0 || point < side) continue;
    uint32_t square[6] = {point - side - 1, point - 1, point - side, point - side, point - 1, point};
    for (int k = 0; k < 6; k++) engine.indices[filled++] = square[k];
  }
  return engine;
}

static void check_tears(Engine *engine, const cloth_Material *material, const cloth_Tick *tick, int now) {
  for (size_t side = 0; side < engine->index_count; side++) {
    uint32_t a = engine->indices[side], b = engine->indices[side / 3 * 3 + (side + 1) % 3];
    double limit = distance(engine->homes[a], engine->homes[b]) * (1.0 + material->strength);
    bool is_over = distance(tick->positions.data[a], tick->positions.data[b]) > limit;
    engine->overstretched_for[side] = is_over ? engine->overstretched_for[side] + 1 : 0;
    if (engine->overstretched_for[side] >= material->ticks_to_tear) engine->last_weak[a] = engine->last_weak[b] = now;
  }

  for (size_t i = 0; i < tick->splits.size; i++) {
    cloth_Split split = tick->splits.data[i];
    assert(split.point == engine->point_count && engine->last_weak[split.source] == now);
    engine->homes[engine->point_count++] = engine->homes[split.source];
  }
  assert(tick->positions.size == engine->point_count);

  for (size_t i = 0; i < tick->changes.size; i++) {
    cloth_Change change = tick->changes.data[i];
    assert(change.corner < engine->index_count && change.point < engine->point_count);
    assert(distance(engine->homes[engine->indices[change.corner]], engine->homes[change.point]) == 0);
    engine->indices[change.corner] = change.point;
  }

  for (size_t i = 0; i < tick->pieces.size; i++) {
    const cloth_Piece *piece = &tick->pieces.data[i];
    assert(piece->number == engine->piece_count++);
    for (size_t k = 0; k < piece->triangles.size; k++) engine->piece_numbers[piece->triangles.data[k]] = piece->number;
  }
}

static void check_positions(const cloth_Scene *scene, cloth_Vec3List positions) {
  bool *is_pinned = calloc(positions.size, sizeof(bool));
  for (size_t i = 0; i < scene->pins.size; i++) {
    const cloth_Pin *pin = &scene->pins.data[i];
    assert(memcmp(&positions.data[pin->point], &pin->position, sizeof(cloth_Vec3)) == 0);
    is_pinned[pin->point] = true;
  }

  for (size_t point = 0; point < positions.size; point++) {
    for (size_t i = 0; i < scene->spheres.size; i++) {
      const cloth_Sphere *sphere = &scene->spheres.data[i];
      assert(is_pinned[point] || distance(positions.data[point], sphere->to) > sphere->radius - 1e-5);
    }
  }
  free(is_pinned);
}

static void check_refusals(cloth_Cloth *curtain, const cloth_Material *material) {
  cloth_Vec3 positions[] = {{0, 0, 0}, {1, 0, 0}, {0, 1, 0}};
  uint32_t indices[] = {0, 1, 2, 0, 1, 3};
  cloth_ClothOrBadCloth made = cloth_Cloth_new((cloth_Vec3Slice){positions, 3}, (cloth_U32Slice){indices, 6}, material);
  assert(made.kind == cloth_ClothOrBadCloth_failed && made.failed.kind == cloth_BadCloth_mesh);
  assert(made.failed.mesh.kind == cloth_BadMesh_missing_point && made.failed.mesh.missing_point == 1);

  cloth_Pin stray = {.point = UINT32_MAX};
  cloth_TickOrBadStep tick = cloth_Cloth_step(curtain, &(cloth_Scene){.seconds = 0.01f, .pins = {&stray, 1}});
  assert(tick.kind == cloth_TickOrBadStep_failed && tick.failed.kind == cloth_BadStep_bad_pin);
}

int main(int argc, char **argv) {
  assert(argc == 2 && atoi(argv[1]) >= 16);
  uint32_t side = atoi(argv[1]);
  float width = (side - 1) * SPACING;
  Engine engine = make_curtain(side);
  cloth_Material material = cloth_default_material();
  cloth_ClothOrBadCloth made = cloth_Cloth_new((cloth_Vec3Slice){engine.homes, engine.point_count},
                                               (cloth_U32Slice){engine.indices, engine.index_count}, &material);
  assert(made.kind == cloth_ClothOrBadCloth_ok);
  cloth_Cloth *curtain = &made.ok;
  check_refusals(curtain, &material);

  // It's pinned along its top and bottom, so the spheres have to go through it.
  cloth_Pin *pins = calloc(2 * side, sizeof(cloth_Pin));
  for (uint32_t i = 0; i < 2 * side; i++) {
    uint32_t point = i < side ? i : side * (side - 2) + i;
    pins[i] = (cloth_Pin){.point = point, .position = engine.homes[point]};
  }

  clock_t spent = 0;
  for (int now = 1; now <= TICKS; now++) {
    cloth_Sphere spheres[SPHERES];
    for (int i = 0; i < SPHERES; i++) {
      float x = width * (i + 0.5f) / SPHERES, y = -width * (i + 3) / 9, speed = width / 40;
      spheres[i] = (cloth_Sphere){{x, y, speed * (now - 21)}, {x, y, speed * (now - 20)}, width / 6};
    }

    cloth_Scene scene = {.seconds = 1.0f / 60, .gravity = {0, -9.8f, 0}, .wind = {{2, 0, 3}, 0.15f},
                         .pins = {pins, 2 * side}, .spheres = {spheres, SPHERES}};
    clock_t start = clock();
    cloth_TickOrBadStep tick = cloth_Cloth_step(curtain, &scene);
    spent += clock() - start;
    assert(tick.kind == cloth_TickOrBadStep_ok);
    check_tears(&engine, &material, &tick.ok, now);
    check_positions(&scene, tick.ok.positions);
    cloth_drop_Tick(&tick.ok);

    cloth_U32Slice indices = cloth_Cloth_indices(curtain), numbers = cloth_Cloth_piece_numbers(curtain);
    assert(indices.size == engine.index_count && numbers.size == engine.index_count / 3);
    assert(memcmp(indices.data, engine.indices, indices.size * sizeof(uint32_t)) == 0);
    assert(memcmp(numbers.data, engine.piece_numbers, numbers.size * sizeof(uint32_t)) == 0);
  }

  assert(engine.piece_count > 1);
  printf("%zu triangles: %zu splits, %zu pieces, %.2f ms a step\n", engine.index_count / 3,
         engine.point_count - side * side, engine.piece_count, 1000.0 * spent / CLOCKS_PER_SEC / TICKS);

  cloth_drop_Cloth(curtain);
  void *blocks[] = {pins, engine.homes, engine.indices, engine.piece_numbers, engine.overstretched_for, engine.last_weak};
  for (size_t i = 0; i < sizeof blocks / sizeof *blocks; i++) free(blocks[i]);
}
