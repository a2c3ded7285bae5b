// Hangs a rectangular banner for the tests, and steps it at 60 ticks a second on Earth.
#pragma once
#include "cloth.h"

static const cloth_Vec3 STILL_AIR = {0, 0, 0};

// How the squares are cut. A rising diagonal goes from the bottom left to the top right.
typedef enum { ALL_RISING, ALTERNATING, ALL_FALLING, ALTERNATING_FROM_RISING, CUT_COUNT } Cut;

// The points are numbered row by row from the top left, which is at the origin.
typedef struct {
  int columns, rows;
  double spacing;
  Cut cut;
  cloth_Material material;
  bool faces_x;  // Its rows go along z, and not along x.
} Design;

typedef struct {
  Design design;
  cloth_Cloth cloth;
  cloth_Pin *pins;
  size_t pin_count;
  float gustiness;  // It starts at 0.15.
  int ticks;       // How many it has been stepped.
  int first_tear;  // The tick in which a point first split, or 0.
  double speed;    // How far the fastest point moved in the latest step after the first, times 60.
  cloth_Vec3 wind;  // What the latest step was given.
  cloth_Tick last;  // What the latest step returned.
} Rig;

// The banner that the default material is meant for.
Design default_banner(Cut cut);

Rig make_rig(Design design);
Rig make_tailored_rig(Design design, const cloth_Tailoring *tailoring);
void drop_rig(Rig *rig);
void print_rig(const Rig *rig);

// Holds a point where it started. The pin that's returned may be moved.
cloth_Pin *pin_point(Rig *rig, uint32_t point);
void pin_row(Rig *rig, int row);
void pin_column(Rig *rig, int column);

// Steps once in a gusty wind, and checks that the pins are obeyed. `sphere` may be NULL.
void step_rig(Rig *rig, cloth_Vec3 wind, const cloth_Sphere *sphere);

// The same, with any number of spheres.
void step_among(Rig *rig, cloth_Vec3 wind, cloth_SphereSlice spheres);

// Returns how far the deepest point is inside a sphere as its step ends, or 0 if none is.
double depth_in(const Rig *rig, cloth_Sphere sphere);

double distance(cloth_Vec3 a, cloth_Vec3 b);

uint32_t piece_at(const Rig *rig, uint32_t point);
