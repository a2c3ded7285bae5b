// Tests that a default banner rips where it's painted and sewn to, and nowhere else.
#undef NDEBUG
#include <assert.h>
#include <float.h>
#include "banners.h"

// What a rig's steps have reported.
typedef struct {
  int openings, openings_from[POINTS], pieces;
  size_t last_piece_size;
  bool is_last_piece_pinned;
} Tally;

static void count_openings(Tally *tally, const cloth_Tick *tick) {
  for (size_t i = 0; i < tick->splits.size; i++) {
    cloth_Split split = tick->splits.data[i];
    assert(split.is_opening && split.source < POINTS);
    tally->openings++;
    tally->openings_from[split.source]++;
  }
  for (size_t i = 0; i < tick->pieces.size; i++) {
    tally->pieces++;
    tally->last_piece_size = tick->pieces.data[i].triangles.size;
    tally->is_last_piece_pinned = tick->pieces.data[i].is_pinned;
  }
}

static void part_down_the_middle(void) {
  cloth_Seam seam = middle_seam(0.12f);
  Rig rig = make_hemmed_banner(ALL_RISING, FLT_MAX, &seam);
  pin_poles(&rig);
  Tally tally = {0};
  while (rig.ticks < 120) {
    pull_pole(&rig);
    count_openings(&tally, &rig.last);
  }

  assert(rig.first_tear == 13 && tally.openings == ROWS);
  for (int row = 0; row < ROWS; row++) assert(tally.openings_from[seam.points.data[row]] == 1);
  assert(tally.pieces == 1 && tally.last_piece_size == 864);
  drop_rig(&rig);
}

static void pull_out_a_patch(void) {
  static const int steps[4] = {1, COLUMNS, -1, -COLUMNS};
  uint32_t loop[17] = {10 * COLUMNS + 16};
  for (int i = 0; i < 16; i++) loop[i + 1] = loop[i] + steps[i / 4];
  Rig rig = make_hemmed_banner(ALL_RISING, FLT_MAX, &(cloth_Seam){.points = {loop, 17}, .strength = 0.12f});
  pin_row(&rig, 0);
  cloth_Pin *hook = pin_point(&rig, 462);
  Tally tally = {0};
  while (rig.ticks < 240) {
    hook->position = (cloth_Vec3){0.72f, -0.48f, (rig.ticks + 1) / 120.0f};
    step_rig(&rig, STILL_AIR, NULL);
    count_openings(&tally, &rig.last);
  }

  assert(rig.first_tear == 14 && tally.openings == 16);
  assert(tally.pieces == 1 && tally.is_last_piece_pinned && tally.last_piece_size == 32);
  cloth_U32Slice numbers = cloth_Cloth_piece_numbers(&rig.cloth);
  for (size_t triangle = 0; triangle < numbers.size; triangle++) {
    int column = triangle / 2 % (COLUMNS - 1), row = triangle / 2 / (COLUMNS - 1);
    assert(numbers.data[triangle] == (10 <= row && row < 14 && 16 <= column && column < 20));
  }
  drop_rig(&rig);
}

// A hem's point never splits, so no new point can come from one.
static void spare_the_hems(void) {
  Rig rig = make_hemmed_banner(ALL_RISING, 0.25f, NULL);
  pin_poles(&rig);
  while (rig.ticks < 120) {
    pull_pole(&rig);
    for (size_t i = 0; i < rig.last.splits.size; i++) {
      cloth_Split split = rig.last.splits.data[i];
      assert(!split.is_opening && (split.source >= POINTS || !is_in_hem(split.source)));
    }
  }

  assert(rig.first_tear);
  drop_rig(&rig);
}

static void flap_like_plain_cloth(void) {
  cloth_Seam seam = middle_seam(0.12f);
  Rig rigs[2] = {make_hemmed_banner(ALL_RISING, 0.25f, &seam), make_banner(default_banner(ALL_RISING))};
  for (int i = 0; i < 2; i++) pin_column(&rigs[i], 0);
  while (rigs[0].ticks < 600) {
    for (int i = 0; i < 2; i++) step_rig(&rigs[i], (cloth_Vec3){6, 0, 0.6f}, NULL);
    assert(!rigs[0].first_tear && !rigs[1].first_tear);
    assert_same_tick(&rigs[0].last, &rigs[1].last);
  }
  for (int i = 0; i < 2; i++) drop_rig(&rigs[i]);
}

// Default cloth may fray as well, but cloth that's painted stronger doesn't.
static void open_the_advised_seam(Cut cut, float seam_strength, float strength) {
  cloth_Seam seam = middle_seam(seam_strength);
  Rig rig = make_hemmed_banner(cut, strength, &seam);
  pin_poles(&rig);
  int openings = 0, tears = 0;
  while (rig.ticks < 60) {
    pull_pole(&rig);
    for (size_t i = 0; i < rig.last.splits.size; i++) rig.last.splits.data[i].is_opening ? openings++ : tears++;
  }

  assert(openings == ROWS && piece_at(&rig, 0) != piece_at(&rig, COLUMNS - 1));
  assert(tears == 0 || strength == 0.25f);
  drop_rig(&rig);
}

int main(void) {
  part_down_the_middle();
  pull_out_a_patch();
  spare_the_hems();
  flap_like_plain_cloth();
  for (Cut cut = 0; cut < CUT_COUNT; cut++) {
    open_the_advised_seam(cut, 0.15f, 0.25f);
    open_the_advised_seam(cut, 0.15f, 1);
    open_the_advised_seam(cut, 0.2f, 1);
  }
}
