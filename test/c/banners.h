// Makes flat, rectangular cloths for a rig.
#pragma once
#include "rig.h"

// The default banner's size, and the width of the hems that it may have down its sides, in points.
enum { COLUMNS = 37, ROWS = 25, POINTS = COLUMNS * ROWS, HEM = 4 };
enum { TOP_LEFT = 0, TOP_RIGHT = COLUMNS - 1, BOTTOM_LEFT = POINTS - COLUMNS, BOTTOM_RIGHT = POINTS - 1 };

// How the squares are cut. A rising diagonal goes from the bottom left to the top right.
typedef enum { ALL_RISING, ALTERNATING, ALL_FALLING, ALTERNATING_FROM_RISING, CUT_COUNT } Cut;

// The top left is at the origin.
typedef struct {
  int columns, rows;
  double spacing;
  Cut cut;
  cloth_Material material;
  bool faces_x;  // Its rows go along z, and not along x.
} Design;

// The banner that the default material is meant for.
Design default_banner(Cut cut);

Rig make_banner(Design design);
Rig make_tailored_banner(Design design, const cloth_Tailoring *tailoring);

// Makes a banner with a hook at every `gap` points of its top row.
Rig hang_banner(Design design, int gap);

// The rest are just for a banner of the default size.

bool is_in_hem(uint32_t point);
cloth_Seam middle_seam(float strength);

// Makes a banner whose hems never tear, and which has this strength between them. `seam` may be NULL.
Rig make_hemmed_banner(Cut cut, float strength, const cloth_Seam *seam);

// Pins the first and last columns.
void pin_poles(Rig *rig);

// Steps a banner that's on just those poles, in still air, as the last moves away at 0.5 m/s.
void pull_pole(Rig *rig);
