// Hangs a cloth for the tests, and steps it at 60 ticks a second.
#pragma once
#include "cloth.h"

static const cloth_Vec3 STILL_AIR = {0, 0, 0};

// A mesh whose points are numbered row by row, from the top.
typedef struct {
  int columns, rows;
  cloth_Vec3 *positions;
  uint32_t *indices;
  size_t index_count;
  char name[64];  // What a test that fails calls it.
} Grid;

typedef struct {
  Grid grid;  // The cloth as it was made.
  cloth_Cloth cloth;
  cloth_Pin *pins;
  size_t pin_count;
  cloth_Vec3 gravity;  // It starts as Earth's.
  float gustiness;     // It starts at 0.15.
  int ticks;           // How many it has been stepped.
  int first_tear;      // The tick in which a point first split, or 0.
  double speed;        // How far the fastest point moved in the latest step after the first, times 60.
  cloth_Vec3 wind;     // What the latest step was given.
  cloth_Tick last;     // What the latest step returned.
} Rig;

// Returns a grid with no triangles yet, and room for two at each point.
Grid new_grid(int columns, int rows);

// The rig takes over the grid. `tailoring` may be NULL.
Rig make_rig(Grid grid, const cloth_Material *material, const cloth_Tailoring *tailoring);
void drop_rig(Rig *rig);
void print_rig(const Rig *rig);

// Holds a point where it started. The pin that's returned may be moved.
cloth_Pin *pin_point(Rig *rig, uint32_t point);
void pin_row(Rig *rig, int row);
void pin_column(Rig *rig, int column);

// Pins every `gap` points of the top row.
void pin_hooks(Rig *rig, int gap);

// Steps once in a gusty wind, and checks that the pins are obeyed. `sphere` may be NULL.
void step_rig(Rig *rig, cloth_Vec3 wind, const cloth_Sphere *sphere);

// The same, with any number of spheres.
void step_among(Rig *rig, cloth_Vec3 wind, cloth_SphereSlice spheres);

void assert_same_tick(const cloth_Tick *a, const cloth_Tick *b);

// Returns how far the deepest point is inside a sphere as its step ends, or 0 if none is.
double depth_in(const Rig *rig, cloth_Sphere sphere);

double distance(cloth_Vec3 a, cloth_Vec3 b);

uint32_t piece_at(const Rig *rig, uint32_t point);
