# Notes

## Open questions about the spec
None.

## Rules that must always hold
1. Tearing never changes the number of triangles, and never leaves one pointing at a missing point.
2. A point splits only where an edge has exceeded that point's strength for the set number of ticks,
   and the cloth does tear there.
3. Pinned points stay exactly where the caller puts them.
4. An engine that applies each step's changes has the same mesh as the library, so textures stay put.
5. A piece that comes loose is reported once, in the step that frees it, and nothing holds it back.
6. A step leaves no unpinned point inside a sphere, apart from a pinch. While two spheres overlap with
   cloth between them, a point may end a step inside them, by no more than they overlap. Spheres that
   overlap on the same side of the cloth get no exception.
7. Bad input is refused and changes nothing, and a position is never NaN or infinite.
8. A default banner of 37 by 25 points, 4 cm apart, doesn't tear if it only hangs or flaps, in winds up
   to 6 m/s on two corners, or 12 m/s on a pole. The corners may tremble by 1 mm, or come gently
   together. That doesn't cover a banner that starts level, or a gale that reverses in one tick.
9. A stitched point only ever parts along its seams.
10. Neither paint nor seams change how a cloth moves before its first split.
11. Repainting changes only the strengths of the points that it names. It moves nothing, and neither
    makes nor closes a tear by itself.
12. A repaint that's refused changes nothing.
13. Cloth that only hangs from still pins, in still air, comes to rest and stays at rest.
14. A still sphere that appears within README.md's limits neither tears default cloth nor throws it at
    over 3 m/s.

## Other rules
- The default strength is 0.25 and the default ticks to tear are 2. A banner is kept whole by holding
  its shape, and never by letting it stretch further or for longer.
- The ticks of strain have to be in a row. One tick within a point's strength starts an edge's count
  there again.
- A painted strength takes the place of the material's. A painted, repainted or seam strength of the
  largest finite value is never exceeded, however far an edge is stretched.
- Between steps, any point of any cloth may be repainted, weaker or stronger. That becomes its own
  strength, and seams keep theirs. If a point is listed twice, the last entry counts.
- A new point gets the strength that its source has when it splits. Then they're repainted separately.
- A repaint is refused if an entry names a missing point, or else has a strength that's negative or not
  finite. The refusal names the first such entry, even if a later one is for the same point.
- An edge is *due at one of its ends* when it has exceeded the strength that this point has now, at the
  end of each of the last set number of ticks. So once a seam has opened, just the ticks over the
  point's own strength count, including those from before it opened. A repaint doesn't start the count
  again either: the ticks from before it are judged by the new strength.
- Only an end where an edge is due may split. If neither can, the edge just stretches.
- Around a point of a seam, the *panels* are the groups of triangles that are joined across edges there
  that no seam runs along, in the mesh as it was made. The point is *stitched* while it has several.
- A stitched point has the least of its own strength and those of all the seams that were made through
  it, even if one of them has already opened there, or runs along the border. Any other point has its
  own. A seam along the border never makes a point stitched that has just one panel.
- A stitched point with a due edge *opens*: the whole panel of its most stretched due edge goes to a new
  point, and nothing else does. The step reports that split as an opening.
- Openings come before other tears, and the most stretched is first.
- A stitched point waits a tick only if all of its due edges do. If some don't, it opens, and it's still
  the panel of the most stretched that goes.
- Strengths that are given have to be one for each point, so an empty list isn't the same as no paint.
  A strength that's negative or not finite is refused. So is a seam that has under two points, names a
  missing point, or has two in a row that no edge joins.
- A scrap that hangs by a single point stays until an edge there is overstretched. So a rip can leave
  light tatters, which don't count as separate pieces.
- Cloth can tear off a pin. The pinned point stays where it's put, and keeps at least one triangle,
  while the rest leaves on a new point that isn't pinned.
- An edge that's due waits a tick if it's beside a split that came before it in that step.
- A triangle never breaks, so one that shares no points can be stretched without limit.
- Points keep their numbers. New ones are added at the end, and none is removed, however far it falls.
- When a piece breaks, a pinned part keeps its number, or else the largest does. The others are new.
- A mesh may start in several pieces, which no step reports.
- A pin wins over a sphere, so a pinned point may be inside one. A point that's torn from it there
  starts on the surface. Every other new point starts at its source, and at the same speed.
- A sphere that appears in the cloth isn't eased in. It moves the cloth aside in that step, and gives
  it no speed. If a point was over a tenth of an edge deep, its whole piece is drawn in to make slack,
  or bows out to either side if the sphere is at its edge. Its flutter is then damped, less and less,
  for 2 seconds. A piece that's let go inside a sphere is treated the same.
- A sphere that appears around a pin may tear the cloth there, at any depth.
- Cloth that has come to rest steps no slower than it did while it moved.
- Cloth is between two spheres if it crosses the line between their centers. If they overlap by no more
  than 2.5 cm, it's also between them where they press on the two faces of its border.
- Only the cloth at a pinch may be inside the spheres. A pinch doesn't grip, so cloth can slide out.
- A point leaves two spheres that overlap on one side of the cloth by nearly the shortest way, in
  whichever order they're listed.
- How firmly a piece hangs doesn't depend on another piece's pins, or on how its own move, unless it's
  *snagged*. That's while a pin is moving away from the piece's lowest- or highest-numbered pinned
  point, and is over 5 mm farther from it than when it was pinned or last stopped pulling.
- A point may be pinned twice in a step only if both pins give the same position.
- A point that no triangle uses moves only if it's pinned. Spheres ignore it.
- Triangles may be wound either way, be double-sided, or share an edge with several others. One with
  no area is refused. The faces of a double-sided triangle are two triangles, and may peel apart.
- A step of 0 seconds is refused, so a paused game shouldn't step.
- Flat cloth that's pushed together folds, to either side, even in still air. It starts to once an edge
  is 3% too short, so a default banner that only hangs from its top row stays flat. On two corners, it
  may sag a few centimeters out of its plane.
- Air that passes the cloth at under 0.5 m/s drags its face in step with that speed, and not with its
  square, so a swing dies out in 10 to 30 seconds. Flat cloth that swings edge on from one pin takes
  many minutes.
- The same calls always give the same results, gusts included.
