# Reviews

## 2027-01-07, at 6ef4277
All of this was run from C, against the built library. The banner is TICKET.md's, with the default
material, gravity, 60 ticks a second and no wind, unless it says otherwise.

### Bug: a sphere that appears between a curtain's hooks tears it
- **Input:** Pin points 0, 6, 12, 18, 24, 30 and 36 where they start. From tick 1, a sphere of radius
  0.12 stays at (0.6, 0, −0.06). It's half its radius deep, and every pin is 1.4 cm or more outside it.
- **Right answer:** Nothing splits. README.md says that default cloth stays whole when a still sphere
  appears in it as it hangs, up to half its radius and at most 15 cm deep. The cloth can bear this one,
  since nothing splits if it slides there from z = −0.12 over two seconds.
- **What happened:** Point 13 splits at tick 2. It's the same with alternating diagonals, or if the
  curtain has hung for two seconds first.
- **Another:** With pins 0, 12, 24 and 36, and a radius of 0.16 at (0.65, 0, −0.08), point 19 splits at
  tick 2. A radius of 0.23 at (0.72, −0.04, −0.115) makes 5 splits, though that tears it slowly too.
- **How widely:** Of spheres on the top edge that just miss the hooks, 6 of 89 tore it on seven hooks,
  and 32 of 153 on four. None did on ten hooks or on two corners, or well below the top edge.
- README.md excepts cloth that's "held taut", and these don't tear if the hooks are first drawn in by
  5%. I count it because this curtain only hangs, as it was made, and nothing pulls it.

### For the owner to decide
README.md or NOTES.md allows or hints at each of these.
1. **A pin that's only 1 cm inside a sphere that appears can tear the cloth.** README.md warns only of
   a pin that's deeper than an edge is long, which is 4 cm, while NOTES.md allows it at any depth. On
   the seven hooks, a radius of 0.15 at (0.824, 0, −0.09375) splits point 19 at tick 2. At 3.5 cm deep,
   all 30 that I tried tore it. None tore it with the whole top row pinned.
2. **A sphere can go through cloth and leave no hole.** Pin the whole border, and send a sphere along z
   through (0.71, −0.47). Nothing splits for a radius of 4 cm at 10 m/s, or 2 cm at 5 m/s, as README.md
   warns for fast spheres. But nor does it for 5 mm at just 0.5 m/s. And at a strength of `FLT_MAX`, a
   ball of radius 10 cm slips through at 0.5 m/s, so a ward doesn't keep things out.
3. **A huge `ticks_to_tear` now costs memory, even with no repaints.** With `UINT32_MAX`, pin columns 0
   and 36, and move one away at 5 cm/s. After a minute that takes 246 MB, and before repainting was added
   it took 3 MB. The ticket says that such an engine needs no edits, but README.md tells it to use
   `FLT_MAX` instead. A banner that only hangs or flaps took 8 MB or less.

### What else I tried, and found sound
- **Repaints:** 3,000 small cloths, yanked and repainted at random, with repeated points, new points, bad
  entries and `ticks_to_tear` from 1 to 6. Each refusal, and each of 48,846 splits, agreed with a plain
  model in C, and no step with a tear due went without one. A step takes about as long as before
  repainting was added, as far as a noisy machine shows.
- **Winds at rule 8's limits:** 400 short flights, half with the triangles reordered, 16 of four minutes
  on a pole, 4 of a minute on two corners, and 24 on swaying pins. None tore.
- **Spheres:** about 950 pinches of up to 2 cm, 150 tangles of spheres, 150 chains of them in a gale, 100
  hits on the cloth's edge, cloth dropped on a huge sphere, capes on a running and turning wearer, and
  512 spheres at once.
- **The rest:** 200 curtains drawn and opened, steps from 1 ns to 0.1 s, light, heavy, limp and stiff
  cloth, and four cloths on four threads, which gave the same bits. Valgrind found no leak or bad access.
- **Known limits, which are as README.md says:** 2 of 60 gales that reversed in one tick tore the banner.
  So did a pole that jumped a meter, a fully pinned edge gathered to a tenth, and steps of 0.1 s against
  a sphere.

## 2027-01-07, at be7197c
This looked where the review above didn't, with the same banner and defaults. It was all run from C. A
speed is how far the fastest point moved in a tick, times 60.

### Bug 1: curved cloth that only hangs starts to shake, and never stops
- **Input:** A skirt of 10 rows of 24 points. Point 24 × row + column is at (0.15 cos θ, −0.04 × row,
  0.15 sin θ), where θ is 15° × column. Its diagonals alternate. Call a square's top points a and d, in
  the order of their columns, with b below a and c below d. Row by row, each square is (a, b, d) and
  (d, b, c) if a's row + column is even, or else (a, b, c) and (a, c, d). Pin points 0 to 23 where they
  start, and step with no wind and no spheres.
- **Right answer:** It hangs still, since it starts at rest and nothing drives it. With every square cut
  the first way, it stays within 0.1 mm of where it started.
- **What happened:** It's all but still for five seconds. Then it starts to shake, at 0.1 m/s in the
  eighth second and 1 m/s in the thirteenth. After ten minutes it's still at 1 m/s, with the hem up to
  1.4 cm out of place. Nothing splits. `stet release` gives the same figures as `stet build`.
- **How widely:** Of 32 tubes with alternating diagonals, 12 to 40 points round and 10 to 25 long, 16
  were shaking at 0.2 to 1.2 m/s after 20 seconds. None of 64 with matching or random diagonals were.
  Of 18 open, curved capes with alternating diagonals, 5 shook at 0.15 to 0.3 m/s. Flat cloth didn't.
- README.md warns only that another mesh may stretch and tear, and advises more substeps. The skirt
  still shakes with 63 or 126, with no `pin_passes`, or with silk's `bend_stiffness`, though not with
  leather's. With no gravity, one puff of wind sets it off for good.

### Bug 2: a sphere that appears at the cloth's edge throws it faster than README.md allows
- **Input:** Pin the whole top row. From tick 1, a sphere of radius 0.2 stays at (0.72, −1.06, 0). It's
  under the hem, in the cloth's plane, and half its radius deep.
- **Right answer:** README.md says that the cloth "settles at no more than 3 m/s", for a still sphere
  that's up to half its radius and at most 15 cm deep. The cloth isn't taut, and no pin is near.
- **What happened:** It moves at 3.75 m/s in tick 2. Nothing splits.
- **Others:** A floor of radius 10 at (0.72, −10.81, 0) gives 4.85 m/s in tick 3. A radius of 0.5 at the
  side, at (1.84, −0.64, 0), gives 4.49 m/s in tick 6.
- **How widely:** Of 80 spheres at that depth in the cloth's plane, 60 passed 3 m/s, and the worst gave
  5.3. So did 4 of 80 that were 2 mm off the plane, and none of 60 that came at the cloth's face.

### For the owner to decide
1. **Far from the origin, rounding alone can tear cloth.** README.md says that strain goes by the
   positions that are returned, but not that distance matters.
   - Pin the top row, and after tick 60 repaint every point to 0.01, as README.md's fire does, and start
     a wind of (0.3, 0, 0.5) with a gustiness of 0.15. In 600 more ticks no strain passes 0.005, and
     nothing splits. Moved by (5000, 0, 5000), it makes 45 splits, from tick 101. At 2000 it makes none.
   - A loose piece gets that far by itself. With a `drag` of 0, an unpinned banner falls whole for 231
     seconds, and then reports 4,259 splits and 1,727 new pieces. With air, a scrap of 9 by 9 points at
     a strength of 0.01 began to shred after 13 minutes in a wind of (6, 0, 0.6). At 0.25 it lasted the
     hour that I tried.
2. **A corner that trembles by 0.01 mm tears a banner that would have held.** On pins 0 and 36, in a wind
   of (0, 0, 6) with a gustiness of 0.15, put pin 36 at x = 1.44 − 0.00001 in each odd tick. Point 1
   splits at tick 6. It holds if the pin is still, or at 5 m/s. README.md says that corners that move
   separately bear less wind, but an engine's animation could do this much unawares.
3. **A banner that's turned doesn't quite stay flat.** Turn it 30° about y, and hang it on pins 0 and 36.
   After ten seconds it's 2.3 cm out of its plane. NOTES.md says that it stays flat, and the tests face
   it only along x or z. With the whole top row pinned, it does stay flat.
4. **A small panel that has come to rest gets four times slower.** Pin the border of 5 by 5 points, and
   give it one second of wind at (0, 0, 3). From the eighth minute on, a step takes 0.34 ms, and not 0.08.
   I didn't see that in 20 minutes of the whole banner.

### What else I tried, and found sound
- **Pinches of up to 2 cm:** 250 of them, and none tore. They were aslant, in wind, through folds, there
  from the first tick, or underfoot on a floor, or the cloth was pulled through them at up to 2 m/s.
- **Spheres that appear:** 60 groups of up to four at once, and 45 spheres in drawn curtains and drooping
  flags. One tore, and it had a pin 7.6 cm inside, as README.md warns.
- **Other meshes:** 24 banners with uneven points at rule 8's limits, and 36 skirts and pleated curtains,
  most of them in wind. None tore. Nor did default banners that were turned and up to 11 km from the
  origin, or that were carried on a turning bar.
- **Friction:** Cloth holds on a slope of 0.8 times its `friction`, and slides at 1.2 times. It stays
  whole when it's dropped on a ball with a `friction` from 0 to 10, though a million tore it.
