// A banner billows between two poles. A cannonball goes through it, and then one pole pulls away,
// parts it along its seam and lets go. This plays the part of the engine: it keeps the mesh and the
// texture, and draws a page of frames.
#include <float.h>
#include <stdio.h>
#include <stdlib.h>
#include "cloth.h"
#include "picture.h"

enum { COLUMNS = 37, ROWS = 25, INDEX_COUNT = (COLUMNS - 1) * (ROWS - 1) * 6, TICKS_PER_FRAME = 20 };
enum { HEM_WIDTH = 4, SEAM_COLUMN = COLUMNS / 2 };  // In points.
enum { BALL_HITS = 36, POLE_MOVES = 60, POLE_LETS_GO = 130 };  // In ticks.
static const float SPACING = 0.04f, SECONDS_PER_TICK = 1.0f / 60;

// The engine's own copy of the mesh. At worst, tearing gives each corner a point of its own.
static Vertex vertices[INDEX_COUNT];
static uint32_t indices[INDEX_COUNT];

static cloth_Cloth make_banner(void) {
  static cloth_Vec3 positions[COLUMNS * ROWS];
  uint32_t *next = indices;
  for (uint32_t point = 0; point < COLUMNS * ROWS; point++) {
    int column = point % COLUMNS, row = point / COLUMNS;
    positions[point] = (cloth_Vec3){column * SPACING, -row * SPACING, 0};
    vertices[point] = (Vertex){positions[point], column / (COLUMNS - 1.0f), row / (ROWS - 1.0f)};
    if (column == 0 || row == 0) continue;

    // The diagonals alternate, so that the cloth has no grain.
    uint32_t square[4] = {point - COLUMNS - 1, point - 1, point, point - COLUMNS};
    static const int order[6] = {0, 1, 2, 0, 2, 3};
    for (int k = 0; k < 6; k++) *next++ = square[(order[k] + row + column) % 4];
  }

  cloth_Material material = cloth_default_material();

  // A hem along each pole never tears, and a weak seam runs down the middle.
  static float strengths[COLUMNS * ROWS];
  for (int point = 0; point < COLUMNS * ROWS; point++) {
    int column = point % COLUMNS;
    strengths[point] = column < HEM_WIDTH || column >= COLUMNS - HEM_WIDTH ? FLT_MAX : material.strength;
  }
  uint32_t chain[ROWS];
  for (int row = 0; row < ROWS; row++) chain[row] = row * COLUMNS + SEAM_COLUMN;
  cloth_Seam seam = {.points = {chain, ROWS}, .strength = 0.15f};
  cloth_Tailoring tailoring = {.strengths = {true, {strengths, COLUMNS * ROWS}}, .seams = {&seam, 1}};

  cloth_ClothOrBadCloth made = cloth_Cloth_new_tailored(
      (cloth_Vec3Slice){positions, COLUMNS * ROWS}, (cloth_U32Slice){indices, INDEX_COUNT}, &material, &tailoring);
  if (made.kind != cloth_ClothOrBadCloth_ok) {
    fprintf(stderr, "The banner was refused.\n");
    exit(1);
  }
  return made.ok;
}

// Brings the engine's mesh up to date.
static void apply(const cloth_Tick *tick) {
  for (size_t i = 0; i < tick->splits.size; i++) {
    cloth_Split split = tick->splits.data[i];
    vertices[split.point] = vertices[split.source];
  }
  for (size_t i = 0; i < tick->changes.size; i++) {
    cloth_Change change = tick->changes.data[i];
    indices[change.corner] = change.point;
  }
  for (size_t i = 0; i < tick->positions.size; i++) vertices[i].position = tick->positions.data[i];
}

static cloth_Vec3 cannonball_at(int now) {
  return (cloth_Vec3){0.7f, -0.5f, -2 * (now - BALL_HITS) * SECONDS_PER_TICK};
}

static float right_pole_at(int now) {
  int until = now < POLE_LETS_GO ? now : POLE_LETS_GO;
  return 1.4f + (until > POLE_MOVES ? 0.5f * (until - POLE_MOVES) * SECONDS_PER_TICK : 0);
}

static void draw(int now, cloth_Sphere ball) {
  begin_frame(now / TICKS_PER_FRAME - 1);
  draw_ball(ball.to, ball.radius);
  for (float y = 0.05f; y > -1.8f; y -= 0.005f) {
    draw_ball((cloth_Vec3){0, y, 0}, 0.02f);
    draw_ball((cloth_Vec3){right_pole_at(now), y, 0}, 0.02f);
  }
  for (int i = 0; i < INDEX_COUNT; i += 3) {
    draw_triangle(vertices[indices[i]], vertices[indices[i + 1]], vertices[indices[i + 2]]);
  }
}

int main(int argc, char **argv) {
  if (argc != 2) {
    fprintf(stderr, "usage: banner PICTURE.ppm\n");
    return 2;
  }

  cloth_Cloth banner = make_banner();
  for (int now = 1; now <= FRAME_COUNT * TICKS_PER_FRAME; now++) {
    // The left pole's pins come first, so that leaving off the rest lets go of the right side.
    cloth_Pin pins[2 * ROWS];
    for (int row = 0; row < ROWS; row++) {
      float y = -row * SPACING;
      pins[row] = (cloth_Pin){.point = row * COLUMNS, .position = {0, y, 0}};
      pins[ROWS + row] = (cloth_Pin){.point = (row + 1) * COLUMNS - 1, .position = {right_pole_at(now), y, 0}};
    }

    cloth_Sphere ball = {.from = cannonball_at(now - 1), .to = cannonball_at(now), .radius = 0.2f};
    cloth_Scene scene = {
        .seconds = SECONDS_PER_TICK,
        .gravity = {0, -9.8f, 0},
        .wind = {.velocity = {5, 0, 1}, .gustiness = 0.15f},
        .pins = {pins, now < POLE_LETS_GO ? 2 * ROWS : ROWS},
        .spheres = {&ball, 1},
    };
    cloth_TickOrBadStep tick = cloth_Cloth_step(&banner, &scene);
    if (tick.kind != cloth_TickOrBadStep_ok) {
      fprintf(stderr, "Tick %d was refused, for reason %d.\n", now, tick.failed.kind);
      return 1;
    }

    apply(&tick.ok);
    for (size_t i = 0; i < tick.ok.splits.size; i++) {
      // A game would play one sound for stitches, and another for cloth.
      cloth_Split split = tick.ok.splits.data[i];
      printf("Tick %d: %s at point %u.\n", now, split.is_opening ? "the seam opens" : "the cloth tears", split.source);
    }
    for (size_t i = 0; i < tick.ok.pieces.size; i++) {
      const cloth_Piece *piece = &tick.ok.pieces.data[i];
      printf("Tick %d: piece %u, of %zu triangles, %s piece %u.\n", now, piece->number, piece->triangles.size,
             piece->is_pinned ? "is still pinned, but has left" : "falls from", piece->parent);
    }
    cloth_drop_Tick(&tick.ok);
    if (now % TICKS_PER_FRAME == 0) draw(now, ball);
  }

  cloth_drop_Cloth(&banner);
  if (!save_picture(argv[1])) {
    perror(argv[1]);
    return 1;
  }
}
