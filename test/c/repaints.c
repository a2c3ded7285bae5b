// Tests that a banner can be repainted from C, and that doing so is cheap.
#undef NDEBUG
#include <assert.h>
#include <float.h>
#include <math.h>
#include <stdio.h>
#include <stdlib.h>
#include <time.h>
#include "banners.h"

static const cloth_Vec3 WIND = {6, 0, 0.6f};

static void repaint(Rig *rig, const cloth_PointStrength *entries, size_t count) {
  cloth_NothingOrBadRepaint result = cloth_Cloth_repaint(&rig->cloth, (cloth_PointStrengthSlice){entries, count});
  assert(result.kind == cloth_NothingOrBadRepaint_ok);
}

// Returns the time that the library took to give the first `count` points this strength.
static clock_t repaint_first(Rig *rig, size_t count, float strength) {
  cloth_PointStrength *entries = calloc(count, sizeof *entries);
  for (uint32_t point = 0; point < count; point++) entries[point] = (cloth_PointStrength){point, strength};
  clock_t start = clock();
  repaint(rig, entries, count);
  clock_t spent = clock() - start;
  free(entries);
  return spent;
}

static void tear_like_painted_cloth(void) {
  cloth_PointStrength hems[2 * HEM * ROWS];
  size_t count = 0;
  for (uint32_t point = 0; point < POINTS; point++) {
    if (is_in_hem(point)) hems[count++] = (cloth_PointStrength){point, FLT_MAX};
  }

  Rig rigs[2] = {make_banner(default_banner(ALL_RISING)), make_hemmed_banner(ALL_RISING, 0.25f, NULL)};
  repaint(&rigs[0], hems, count);
  for (int i = 0; i < 2; i++) pin_poles(&rigs[i]);
  while (rigs[0].ticks < 120) {
    for (int i = 0; i < 2; i++) pull_pole(&rigs[i]);
    assert_same_tick(&rigs[0].last, &rigs[1].last);
  }

  assert(rigs[0].first_tear);
  for (int i = 0; i < 2; i++) drop_rig(&rigs[i]);
}

// Repainting the whole banner also has to take much less time than a step.
static void flap_like_plain_cloth(int columns, int rows, int ticks) {
  Design design = default_banner(ALL_RISING);
  design.columns = columns;
  design.rows = rows;
  Rig rigs[2] = {make_banner(design), make_banner(design)};
  for (int i = 0; i < 2; i++) pin_column(&rigs[i], 0);
  clock_t repainting = 0, stepping = 0;
  for (int now = 1; now <= ticks; now++) {
    repainting += repaint_first(&rigs[0], columns * rows, now % 2 ? 1 : FLT_MAX);
    clock_t start = clock();
    step_rig(&rigs[0], WIND, NULL);
    stepping += clock() - start;
    step_rig(&rigs[1], WIND, NULL);
    assert(!rigs[0].first_tear);
    assert_same_tick(&rigs[0].last, &rigs[1].last);
  }

  printf("%d points: %.4f ms to repaint them all, %.2f ms a step\n", columns * rows,
         1000.0 * repainting / CLOCKS_PER_SEC / ticks, 1000.0 * stepping / CLOCKS_PER_SEC / ticks);
  assert(20 * repainting < stepping);
  for (int i = 0; i < 2; i++) drop_rig(&rigs[i]);
}

static bool is_in_strip(uint32_t point) { return 17 <= point % COLUMNS && point % COLUMNS <= 19; }

// Steps for a second, and then repaints a strip down the middle.
static void scorch(Rig *rig, cloth_Vec3 wind, float strength) {
  while (rig->ticks < 60) step_rig(rig, wind, NULL);
  for (uint32_t point = 0; point < POINTS; point++) {
    if (is_in_strip(point)) repaint(rig, &(cloth_PointStrength){point, strength}, 1);
  }
}

static void hold_when_scorched_in_still_air(void) {
  Rig rig = hang_banner(default_banner(ALL_RISING), 1);
  scorch(&rig, STILL_AIR, 0.01f);
  while (rig.ticks < 300) step_rig(&rig, STILL_AIR, NULL);
  assert(!rig.first_tear);
  drop_rig(&rig);
}

// Just the strip's points split, so every new point has come from one of them.
static void crumble_when_burnt_in_still_air(void) {
  Rig rig = hang_banner(default_banner(ALL_RISING), 1);
  scorch(&rig, STILL_AIR, 0);
  while (rig.ticks < 300) {
    step_rig(&rig, STILL_AIR, NULL);
    for (size_t i = 0; i < rig.last.splits.size; i++) {
      uint32_t source = rig.last.splits.data[i].source;
      assert(source >= POINTS || is_in_strip(source));
    }
  }

  assert(rig.first_tear == 61);
  drop_rig(&rig);
}

static void part_when_scorched_in_wind(void) {
  Rig rig = make_banner(default_banner(ALL_RISING));
  pin_column(&rig, 0);
  scorch(&rig, WIND, 0.01f);
  bool has_parted = false;
  while (rig.ticks < 300) {
    step_rig(&rig, WIND, NULL);
    for (size_t i = 0; i < rig.last.pieces.size; i++) {
      has_parted |= !rig.last.pieces.data[i].is_pinned && rig.last.pieces.data[i].triangles.size > 800;
    }
  }

  assert(has_parted);
  drop_rig(&rig);
}

static void refuse_bad_entries(void) {
  Rig rig = make_banner(default_banner(ALL_RISING));
  repaint(&rig, NULL, 0);

  cloth_PointStrength entries[] = {{1, 0.1f}, {UINT32_MAX, -1}};
  cloth_NothingOrBadRepaint result = cloth_Cloth_repaint(&rig.cloth, (cloth_PointStrengthSlice){entries, 2});
  assert(result.kind == cloth_NothingOrBadRepaint_failed);
  assert(result.failed.kind == cloth_BadRepaint_missing_point && result.failed.missing_point == 1);

  entries[1] = (cloth_PointStrength){3, NAN};
  result = cloth_Cloth_repaint(&rig.cloth, (cloth_PointStrengthSlice){entries, 2});
  assert(result.kind == cloth_NothingOrBadRepaint_failed);
  assert(result.failed.kind == cloth_BadRepaint_bad_strength && result.failed.bad_strength == 1);
  drop_rig(&rig);
}

int main(void) {
  tear_like_painted_cloth();
  flap_like_plain_cloth(COLUMNS, ROWS, 600);
  flap_like_plain_cloth(401, 401, 2);
  hold_when_scorched_in_still_air();
  crumble_when_burnt_in_still_air();
  part_when_scorched_in_wind();
  refuse_bad_entries();
}
