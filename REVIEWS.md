# Reviews

## 2027-01-07, at 6ef4277
All of this was run from C, against the built library. The banner is TICKET.md's, with the default
material, gravity, 60 ticks a second and no wind, unless it says otherwise.

### Bug: a sphere that appears between a curtain's hooks tears it
- **Input:** Pin points 0, 6, 12, 18, 24, 30 and 36 where they start. From tick 1, a sphere of radius
  0.12 stays at (0.6, 0, −0.06). It's half its radius deep, and every pin is 1.4 cm or more outside it.
- **Right answer:** Nothing splits. README.md says that default cloth stays whole when a still sphere
  appears in it as it hangs, up to half its radius and at most 15 cm deep. The cloth can bear this one,
  since nothing splits if it slides there from z = −0.12 over two seconds.
- **What happened:** Point 13 splits at tick 2. It's the same with alternating diagonals, or if the
  curtain has hung for two seconds first.
- **Another:** With pins 0, 12, 24 and 36, and a radius of 0.16 at (0.65, 0, −0.08), point 19 splits at
  tick 2. A radius of 0.23 at (0.72, −0.04, −0.115) makes 5 splits, though that tears it slowly too.
- **How widely:** Of spheres on the top edge that just miss the hooks, 6 of 89 tore it on seven hooks,
  and 32 of 153 on four. None did on ten hooks or on two corners, or well below the top edge.
- README.md excepts cloth that's "held taut", and these don't tear if the hooks are first drawn in by
  5%. I count it because this curtain only hangs, as it was made, and nothing pulls it.

### For the owner to decide
README.md or NOTES.md allows or hints at each of these.
1. **A pin that's only 1 cm inside a sphere that appears can tear the cloth.** README.md warns only of
   a pin that's deeper than an edge is long, which is 4 cm, while NOTES.md allows it at any depth. On
   the seven hooks, a radius of 0.15 at (0.824, 0, −0.09375) splits point 19 at tick 2. At 3.5 cm deep,
   all 30 that I tried tore it. None tore it with the whole top row pinned.
2. **A sphere can go through cloth and leave no hole.** Pin the whole border, and send a sphere along z
   through (0.71, −0.47). Nothing splits for a radius of 4 cm at 10 m/s, or 2 cm at 5 m/s, as README.md
   warns for fast spheres. But nor does it for 5 mm at just 0.5 m/s. And at a strength of `FLT_MAX`, a
   ball of radius 10 cm slips through at 0.5 m/s, so a ward doesn't keep things out.
3. **A huge `ticks_to_tear` now costs memory, even with no repaints.** With `UINT32_MAX`, pin columns 0
   and 36, and move one away at 5 cm/s. After a minute that takes 246 MB, and before repainting was added
   it took 3 MB. The ticket says that such an engine needs no edits, but README.md tells it to use
   `FLT_MAX` instead. A banner that only hangs or flaps took 8 MB or less.

### What else I tried, and found sound
- **Repaints:** 3,000 small cloths, yanked and repainted at random, with repeated points, new points, bad
  entries and `ticks_to_tear` from 1 to 6. Each refusal, and each of 48,846 splits, agreed with a plain
  model in C, and no step with a tear due went without one. A step takes about as long as before
  repainting was added, as far as a noisy machine shows.
- **Winds at rule 8's limits:** 400 short flights, half with the triangles reordered, 16 of four minutes
  on a pole, 4 of a minute on two corners, and 24 on swaying pins. None tore.
- **Spheres:** about 950 pinches of up to 2 cm, 150 tangles of spheres, 150 chains of them in a gale, 100
  hits on the cloth's edge, cloth dropped on a huge sphere, capes on a running and turning wearer, and
  512 spheres at once.
- **The rest:** 200 curtains drawn and opened, steps from 1 ns to 0.1 s, light, heavy, limp and stiff
  cloth, and four cloths on four threads, which gave the same bits. Valgrind found no leak or bad access.
- **Known limits, which are as README.md says:** 2 of 60 gales that reversed in one tick tore the banner.
  So did a pole that jumped a meter, a fully pinned edge gathered to a tenth, and steps of 0.1 s against
  a sphere.
