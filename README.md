# Cloth that tears
This is a library for game engines that are written in C. It simulates flags, capes and curtains that
flap in the wind, and that rip when they're snagged or hit.

The engine makes a cloth from a triangle mesh. In each tick it steps that cloth, and says where the pins
that hold it are, how the wind blows and which spheres are in its way. It gets back the points'
positions, edits to its triangle list, and any pieces that have come loose. Textures and rendering stay
with the engine.

## Build it and see it
Run these commands in this folder. They build the library, and then the example in hosts/c.
```sh
stet build --lib c cloth.stet -o dist/c
cc -O2 -iquote dist/c hosts/c/banner.c hosts/c/picture.c dist/c/libcloth.a -pthread -lm -o dist/banner
dist/banner dist/banner.ppm
```
The last one draws nine frames of a banner that's shot through and then parted along its seam. To ship
the library, write `release` in place of `build`. The header, dist/c/cloth.h, documents every call and
field.

## Call it
This program hangs a square from two pins, and pulls them apart until it rips.
```c
#include <stdio.h>
#include "cloth.h"

int main(void) {
  cloth_Vec3 points[] = {{0, 0, 0}, {1, 0, 0}, {0, -1, 0}, {1, -1, 0}};
  uint32_t indices[] = {0, 2, 1, 1, 2, 3};
  cloth_Material material = cloth_default_material();
  material.strength = 0.2f;    // It tears where it's over a fifth too long,
  material.ticks_to_tear = 3;  // for three ticks in a row.

  cloth_ClothOrBadCloth made =
      cloth_Cloth_new((cloth_Vec3Slice){points, 4}, (cloth_U32Slice){indices, 6}, &material);
  if (made.kind != cloth_ClothOrBadCloth_ok) return 1;

  for (int now = 0; now < 120; now++) {
    cloth_Pin pins[] = {{.point = 0, .position = {0, 0, 0}},
                        {.point = 3, .position = {1 + now * 0.02f, -1, 0}}};
    cloth_Scene scene = {.seconds = 1.0f / 60, .gravity = {0, -9.8f, 0}, .pins = {pins, 2},
                         .wind = {.velocity = {0, 0, 2}, .gustiness = 0.15f}};
    cloth_TickOrBadStep step = cloth_Cloth_step(&made.ok, &scene);
    if (step.kind != cloth_TickOrBadStep_ok) return 1;

    cloth_Tick *tick = &step.ok;
    for (size_t i = 0; i < tick->splits.size; i++) {
      // Give the new point a copy of its source's texture coordinates here.
      printf("point %u splits from %u\n", tick->splits.data[i].point, tick->splits.data[i].source);
    }
    for (size_t i = 0; i < tick->changes.size; i++) {
      indices[tick->changes.data[i].corner] = tick->changes.data[i].point;
    }
    for (size_t i = 0; i < tick->pieces.size; i++) {
      printf("piece %u has separated\n", tick->pieces.data[i].number);
    }
    // Draw tick->positions with indices here.
    cloth_drop_Tick(tick);
  }
  cloth_drop_Cloth(&made.ok);
}
```
Save it as dist/square.c, and run it. It prints each split, and then "piece 1 has separated".
```sh
cc -O2 -iquote dist/c dist/square.c dist/c/libcloth.a -pthread -lm -o dist/square
dist/square
```

Every caller needs to know these things. The rarer cases are under [Limits](#limits).
- Units are meters, kilograms and seconds. Step by a fixed time, since tearing counts ticks.
- The mesh is the cloth's shape at rest. Triangles are joined only where they share an index, so weld
  the points along a texture seam.
- A *strength* is how far an edge may be stretched. The default is 0.25, so cloth tears where an edge is
  over a quarter too long. It has to stay so for `ticks_to_tear` ticks in a row, which is 2 by default.
- Cloth tears by splitting a point in two, so it gains points and keeps all of its triangles.
- Pins and spheres are given afresh in each step. To snag the cloth, start pinning a point. To let
  go, leave it out. A pin that jumps far yanks the cloth, so to teleport a cape, make a new one.
- Start a moving sphere where it ended the last step. Only points are pushed clear of it exactly, so make
  it a little larger than it looks.
- Cloth doesn't collide with itself.
- Different cloths may be stepped on different threads. One cloth takes one call at a time.

## Choose a material
Start from `cloth_default_material()`. It's made for a banner of 37 by 25 points, 4 cm apart, at 60
ticks a second. That banner stays whole in winds up to 6 m/s when it's held by any two corners, and
up to 12 m/s on a pole along any edge, with a gustiness of 0.15. It still rips when it's snagged or hit.

No default suits every mesh. With too few substeps or too little stiffness, cloth stretches and tears
by itself. These settings were tried in the same winds, from all directions, and with a snag. The
first three rows are the defaults, and every row leaves the other fields alone.

| Cloth | Points | Spacing in m | `stretch_stiffness` | `substeps` | A step in ms |
|-|-|-|-|-|-|
| The banner | 37 by 25 | 0.04 | 30000 | 42 | 3 |
| Coarser | 19 by 13 | 0.08 | 30000 | 42 | 0.7 |
| Smaller, with fewer points | 19 by 13 | 0.04 | 30000 | 42 | 0.7 |
| Smaller, with the same points | 37 by 25 | 0.02 | 30000 | 63 | 4 |
| Larger, with the same points | 37 by 25 | 0.08 | 60000 | 42 | 3 |
| Finer | 73 by 49 | 0.02 | 60000 | 126 | 30 |
| Larger, with more points | 73 by 49 | 0.04 | 120000 | 126 | 30 |

- So for twice the points across, triple the substeps and double the stiffness. For twice the width,
  double the stiffness too. For other sizes, start from the nearest row that's finer than yours.
- Those winds were steady, apart from their gusts, or came after a calm. A gale that reverses in one
  tick hits harder, and can tear the banner. So can one that catches a banner that starts out level.
- Pins may be carried, tremble by up to 1 mm, or come gently together, and the banner bears the same
  winds. While they're being pulled over 5 mm farther apart than they began, it counts as snagged. It
  then rips sooner, and loses the `pin_passes` that firm up the cloth around its pins.
- A material that's written out in C without `pin_passes` has 0 there, and gets no extra passes.

The times are for one 2.7 GHz server core. With the default material and four spheres tearing through
it, a step takes about 6 ms for 2,000 triangles, 100 ms for 33,000 and 1.3 s for 320,000. The time
grows in step with the substeps.

## Choose where it rips
Plain cloth that's pulled tears beside its pins. `cloth_Cloth_new_tailored` also takes a strength for
each point, seams, or both. This banner has a hem along each pole and a seam down its middle, and is
pulled until it parts there.
```c
#include <float.h>
#include <stdio.h>
#include "cloth.h"

enum { COLUMNS = 37, ROWS = 25, POINTS = COLUMNS * ROWS };

int main(void) {
  static cloth_Vec3 points[POINTS];
  static float strengths[POINTS];
  static uint32_t indices[6 * POINTS], chain[ROWS];
  size_t index_count = 0;
  for (uint32_t point = 0; point < POINTS; point++) {
    int column = point % COLUMNS, row = point / COLUMNS;
    points[point] = (cloth_Vec3){0.04f * column, -0.04f * row, 0};
    strengths[point] = column < 4 || column >= COLUMNS - 4 ? FLT_MAX : 1;  // The hems never tear.
    if (column == COLUMNS / 2) chain[row] = point;
    if (column == 0 || row == 0) continue;
    uint32_t above = point - COLUMNS, square[] = {above - 1, point - 1, above, above, point - 1, point};
    for (int k = 0; k < 6; k++) indices[index_count++] = square[k];
  }

  cloth_Material material = cloth_default_material();
  cloth_Seam seam = {.points = {chain, ROWS}, .strength = 0.15f};
  cloth_Tailoring tailoring = {.strengths = {.is_some = true, .value = {strengths, POINTS}},
                               .seams = {&seam, 1}};  // Either field may be left out.
  cloth_ClothOrBadCloth made = cloth_Cloth_new_tailored(
      (cloth_Vec3Slice){points, POINTS}, (cloth_U32Slice){indices, index_count}, &material, &tailoring);
  if (made.kind != cloth_ClothOrBadCloth_ok) return 1;

  for (int now = 1; now <= 60; now++) {
    cloth_Pin pins[2 * ROWS];
    for (int row = 0; row < ROWS; row++) {
      uint32_t left = row * COLUMNS, right = left + COLUMNS - 1;
      pins[row] = (cloth_Pin){.point = left, .position = points[left]};
      pins[ROWS + row] = (cloth_Pin){.point = right, .position = points[right]};
      pins[ROWS + row].position.x += now / 120.0f;
    }
    cloth_Scene scene = {.seconds = 1.0f / 60, .gravity = {0, -9.8f, 0}, .pins = {pins, 2 * ROWS}};
    cloth_TickOrBadStep step = cloth_Cloth_step(&made.ok, &scene);
    if (step.kind != cloth_TickOrBadStep_ok) return 1;

    // Apply the splits and changes as before. An opening is a split like any other.
    for (size_t i = 0; i < step.ok.splits.size; i++) {
      puts(step.ok.splits.data[i].is_opening ? "a stitch pops" : "cloth rips");
    }
    cloth_drop_Tick(&step.ok);
  }
  cloth_drop_Cloth(&made.ok);
}
```
- A painted strength takes the place of the material's. A point at `FLT_MAX` never tears, though its
  weaker neighbor still can.
- A seam is a chain of points that edges join. Seams may loop, cross, overlap or end inside the cloth.
  They divide the triangles around their points into *panels*.
- A point with several panels is *stitched*. It has the least of its own strength and its seams', so a
  seam can run through a hem. It only ever *opens*, giving one whole panel to a new point.
- A point with one panel is ordinary cloth. So is a seam's end inside the cloth, or an opened seam.
- Neither paint nor seams change how cloth moves before its first split, and a step takes about as long.

**Start a seam at 0.15.** Down the middle of the default banner, that bears winds up to 6 m/s, on a pole
or on two corners. It opens from top to bottom when a pole is pulled away at half a meter a second.
- Default cloth can fray as that seam opens. For a clean rip, paint the rest stronger, as the example does.
- For gales up to 12 m/s, use 0.2, to allow for a rare one that whips it hard. The rest then has to be
  painted stronger, or a pull may rip it somewhere else first, even with hems.
- Those figures are for that one seam. Try any other in your own winds.

## Scorch it or ward it
Between steps, `cloth_Cloth_repaint` gives new strengths to points of any cloth, which keeps its tears
and its motion. Here a fire climbs a banner as it flies, until the wind takes the far half away.
```c
#include <math.h>
#include <stdio.h>
#include "cloth.h"

enum { COLUMNS = 37, ROWS = 25, POINTS = COLUMNS * ROWS };

int main(void) {
  static cloth_Vec3 homes[6 * POINTS];  // Where each point was on the uncut banner.
  static uint32_t indices[6 * POINTS];
  size_t point_count = POINTS, index_count = 0;
  cloth_Pin pins[ROWS];
  for (uint32_t point = 0; point < POINTS; point++) {
    int column = point % COLUMNS, row = point / COLUMNS;
    homes[point] = (cloth_Vec3){0.04f * column, -0.04f * row, 0};
    if (column == 0) pins[row] = (cloth_Pin){.point = point, .position = homes[point]};
    if (column == 0 || row == 0) continue;
    uint32_t above = point - COLUMNS, square[] = {above - 1, point - 1, above, above, point - 1, point};
    for (int k = 0; k < 6; k++) indices[index_count++] = square[k];
  }

  cloth_Material material = cloth_default_material();
  cloth_ClothOrBadCloth made =
      cloth_Cloth_new((cloth_Vec3Slice){homes, POINTS}, (cloth_U32Slice){indices, index_count}, &material);
  if (made.kind != cloth_ClothOrBadCloth_ok) return 1;

  for (int now = 1; now <= 240; now++) {
    // After a second, the fire starts to climb a strip of the banner, at half a meter a second.
    static cloth_PointStrength scorched[6 * POINTS];
    size_t count = 0;
    for (uint32_t point = 0; point < point_count; point++) {
      bool is_burnt = fabsf(homes[point].x - 0.72f) < 0.06f && homes[point].y < (now - 60) / 120.0f - 1;
      if (is_burnt) scorched[count++] = (cloth_PointStrength){.point = point, .strength = 0.01f};
    }
    cloth_NothingOrBadRepaint repaint = cloth_Cloth_repaint(&made.ok, (cloth_PointStrengthSlice){scorched, count});
    if (repaint.kind != cloth_NothingOrBadRepaint_ok) return 1;

    cloth_Scene scene = {.seconds = 1.0f / 60, .gravity = {0, -9.8f, 0}, .pins = {pins, ROWS},
                         .wind = {.velocity = {6, 0, 0.6f}, .gustiness = 0.15f}};
    cloth_TickOrBadStep step = cloth_Cloth_step(&made.ok, &scene);
    if (step.kind != cloth_TickOrBadStep_ok) return 1;

    for (size_t i = 0; i < step.ok.splits.size; i++) {
      cloth_Vec3 home = homes[point_count++] = homes[step.ok.splits.data[i].source];
      printf("tick %d: it rips %.2f m from the pole\n", now, home.x);
    }
    for (size_t i = 0; i < step.ok.pieces.size; i++) {
      printf("tick %d: %zu triangles blow away\n", now, step.ok.pieces.data[i].triangles.size);
    }
    cloth_drop_Tick(&step.ok);
  }
  cloth_drop_Cloth(&made.ok);
}
```
- **Burn cloth with a strength of 0.01 if there's a wind, or with 0 if there isn't.** On the default
  banner, a strip of 0.01 parts in a wind of 6 m/s, but holds in still air. A strip of 0 crumbles
  even there.
- A point may be made weaker or stronger, and `FLT_MAX` wards it, so that it never tears. Seams keep
  their strengths, so a warded seam still opens.
- A new point gets the strength that its source has when it splits. After that they're repainted
  separately, so a fire has to name the new points too, as this one does.
- A repaint tears nothing by itself. The next step judges the last `ticks_to_tear` ticks by the new
  strength, even those from before the repaint. So taut cloth that's scorched may tear in that step.
- If a point is listed twice, the last entry counts. If an entry names a missing point, or has a strength
  that's negative or not finite, the whole list is refused, and the refusal names the first such entry.
- The time goes by the length of the list. Repainting the whole banner takes about 0.003 ms, which is a
  thousandth of a step.

## Limits
### The mesh
- Give the library just one face of double-sided cloth, and draw both. To the library, two faces are
  two triangles, which may peel apart.
- Weld points that are all but in the same place, since an edge of 0.01 mm can tear by itself.
- **Keep cloth within 1 km of the origin,** and drop a cloth that has blown or fallen beyond that. Strain
  goes by the 32-bit positions, so far away their rounding can tear cloth, and weak cloth first. Within
  1 km it adds under 0.003 to the strain of a 4 cm edge. At 7 km it tears a strength of 0.01.

### Cloth that hangs
- Cloth that only hangs from still pins, in still air, comes to rest, whether it's flat or curved. "At
  rest" means that no point moves faster than 1 cm/s. Cloth that swings from one pin can take minutes to
  get there.
- A banner on two corners may sag a few centimeters out of its plane.
- A curtain folds when its hooks slide together, but it needs room between them. Leave at least one
  free point between each two hooks, so 8 cm apart or more on the default banner. An edge that's
  pinned at every point can't fold, and may tear if it's gathered.

### Spheres that hit or pinch
- A sphere may slip through and leave no hole, if it's fast, or small beside the mesh, or the cloth
  can't tear. It's fast if it passes in fewer than `ticks_to_tear` ticks, and one that moves more than
  its radius in a substep may miss altogether.
- Two spheres may pinch the cloth from its opposite sides, as a hand and a body do. Default cloth stays
  whole while they overlap by up to 2 cm, and a deeper pinch may tear it. The points there may be inside
  them, by no more than they overlap, until they part. A pinch doesn't grip, so hold cloth by a pin.

### Spheres that appear
A sphere *appears* if it's already in the cloth when a step begins, as when a cape starts partly inside
its wearer. It may be at the cloth's face or at its edge. The cloth is outside it when that step ends.
- A still sphere may appear up to half its radius deep, and at most 15 cm. Default cloth then stays whole,
  whether it hangs from its top or is a flag on a pole.
- Cloth that hangs from its top then settles at no more than 3 m/s. A flag that stands out from its pole
  may topple faster.
- **Between two hooks, keep that depth to a sixth of their gap,** so 4 cm for hooks that are 24 cm apart.
  That's for a sphere that touches the edge that they hold. A deeper one may leave too little cloth to
  go round it, and tear it.
- Cloth may tear or spring away if the sphere is deeper, or if the cloth is held taut. A sphere that
  appears around a pin may tear it at any depth.
- A step in which a sphere appears can take 20 times as long as usual, and the cloth then flutters less
  for two seconds. A moving sphere appears in every step, unless it starts where it ended the last one.

### Time and memory
- The time that a step takes is under [Choose a material](#choose-a-material).
- The time to make a cloth grows with the square of the number of triangles at one point. It's 0.01 s
  for 2,000 of them, and 7 s for 64,000.
- A huge `ticks_to_tear` costs memory, since a cloth remembers up to that many lengths for each side of
  a triangle, in case it's repainted. The default banner then grows by about 100 KB a step for as long as
  it's stretched ever further. So for cloth that never tears, use a strength of `FLT_MAX` instead.

## What's proved
These hold for every call that returns. The claims are in cloth.stet, and the three files
src/*_rules.stet define most of their terms. The rules for panels and pieces also rest on the claims
of Stet's own union-find.

**When it tears**
- A point splits only if an edge is *due* there. That means that the edge was stretched beyond the
  point's strength at the end of each of the last `ticks_to_tear` steps, going by the positions that
  were returned.
- All of those steps are judged by the strength that the point has now. That's the last one that was
  painted or repainted, or else the material's. A stitched point has the least of that and its seams'.
  A painted, repainted or seam strength of `FLT_MAX` counts as infinite.
- If an edge is due at a point, that point splits in that step, with two exceptions. A point of just
  one triangle can't split. And a nearby split may go first, if it's in a triangle with either end of
  the edge and ranks at least as high. Openings rank above other tears, and then the more stretched.

**How it tears**
- Tearing never changes the number of triangles, or leaves one pointing at a missing point.
- Applying a step's changes to the old triangle list gives the new one. A corner only ever moves to a
  point that the step reports as split from its old one, so textures stay put.
- A stitched point only ever parts along its seams. The whole panel of its most stretched due edge goes
  to the new point, and nothing else does. Just those splits are reported as openings.
- Any other point splits across the due edge, whose triangle goes to the new point. If the point was
  all that joined that triangle's flap to the rest, just that flap goes. Otherwise the old point keeps
  the triangle that points farthest from the edge, and those joined to it that also point away.
- Both points keep a triangle, and no triangle has two splits in a step.
- A new point starts at its source, at the same speed, unless that's pinned inside a sphere.
- A new point gets the strength that its source has, and a step changes no other point's own strength.

**Pieces**
- Two triangles have the same piece number exactly if a chain of shared points joins them.
- When a piece breaks, one part keeps its number, and that's a pinned part if there is one. That step
  reports each other part, with its triangles, its parent, whether it's pinned, and a number that no
  piece has had before. Nothing else is ever reported, so no piece is reported twice.

**Repainting**
- Each point that's named gets the strength of its last entry, and nothing else about the cloth changes.
  So a repaint moves nothing, makes and closes no tear, and leaves the seams' strengths alone.
- A list is refused exactly if an entry names a missing point or has a bad strength. The refusal names
  the first such entry and its fault, and changes nothing.

**Input**
- Each pinned point is returned exactly at its pin.
- A mesh, a material, paint and seams are accepted exactly if they have none of the faults that
  cloth.h lists.
- So is a scene, except that a good one may be refused as an overflow. That happens only if an unpinned
  point would get a position that isn't a finite float, or if a pin is in a sphere whose way out is
  beyond a float's range. The proof doesn't say which scenes do that.
- A step that's refused changes nothing.

No position is ever NaN or infinite, but that's because it's checked on every call. A step that would
make one is refused.

## What's only tested
No proof says where the solver moves an unpinned point, so all of that is only tested:
- That no unpinned point of a triangle ends a step inside a sphere, beyond rounding, even where spheres
  overlap, and even if it has just been torn from a pin. In a pinch, that none is deeper than the
  spheres overlap. The tests' engine checks both in every step.
- That default cloth stays whole in a pinch of up to 2 cm, and settles around a sphere that appears.
  Both are tried in random scenes, so a rare failure isn't ruled out. The cloth is flat, and pinned all
  along its top. Spheres also appear in cloth on hooks, and in flags on a pole, in still air.
- That default cloth that only hangs comes to rest. Random skirts and capes have ten seconds to do so,
  and a banner that swings from two corners has thirty. Cloth on one pin isn't tried.
- Where a point starts that's torn from a pin inside a sphere, and that it doesn't go far to leave.
- That a split eases the strain, that nothing holds a loose piece back, and that it falls freely.
- That scenes of everyday sizes don't overflow.
- That the cloths in the table stay whole in those winds, and rip when they're snagged. The winds are
  random, and flapping is chaotic, so a rare tear near the limits isn't ruled out. Only the
  default banner is tried on corners that tremble or come together.
- That rounding doesn't tear weak cloth within 1 km of the origin.
- How the cloth moves: stretching, bending, folding, wind and friction. The vector code is compared
  with plain versions.

These are only tested too:
- Which end of an edge splits, if it's due at both, and the order of a step's splits. Each tear in the
  tests' engine is compared with a plain model.
- That paint, repaints and seams leave a cloth's later motion alone until it splits, and the advice on
  the strength of a seam or a burn.
- That cloths on different threads don't affect each other.
- That a repaint takes much less time than a step, and that cloth at rest steps no slower.
- That a step leaves the old number with the largest part, where pins don't decide.
- Which fault a refusal names, and which point or seam, when a cloth is made or stepped.
- That every call returns, and nothing panics, which would end the process. Indexes are checked as the
  library runs.

## Run the checks
- `stet prove` proves the claims.
- `stet test` runs the tests in tests/, and those beside the modules in src/.
- `stet test --scripts` also runs the scripts in test/. They try the built library with the C programs in
  test/c, and run the examples on this page.
- `slow/table.sh` takes about twelve minutes to try every row of the table of materials.
