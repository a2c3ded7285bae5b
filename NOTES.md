# Notes

## Open questions about the spec
None.

## Rules that must always hold
1. Tearing never changes the number of triangles, and never leaves one pointing at a missing point.
2. A point splits only where an edge has exceeded that point's strength for the set number of ticks,
   and the cloth does tear there.
3. Pinned points stay exactly where the caller puts them.
4. An engine that applies each step's changes has the same mesh as the library, so textures stay put.
5. A piece that comes loose is reported once, in the step that frees it, and nothing holds it back.
6. A step leaves no unpinned point inside a sphere, apart from a pinch. While two spheres overlap with
   cloth between them, the points there may end a step inside them, by no more than they overlap.
   Spheres that overlap on the same side of the cloth get no exception.
7. Bad input to any call is refused, and a call that's refused changes nothing. A position is never NaN
   or infinite.
8. A default banner of 37 by 25 points, 4 cm apart, doesn't tear if it only hangs or flaps, in winds up
   to 6 m/s on two corners, or 12 m/s on a pole. The corners may tremble by 1 mm, or come gently
   together. That doesn't cover a banner that starts level, or a gale that reverses in one tick. It's
   kept whole by holding its shape, at the default strength of 0.25 and 2 ticks to tear.
9. A stitched point only ever parts along its seams.
10. Paint, seams and repaints don't change how a cloth moves before its first split. A repaint changes
    only the strengths of the points that it names, so it neither makes nor closes a tear by itself.
11. Cloth that only hangs from still pins, in still air, comes to rest and stays at rest. That means
    that no point moves faster than 1 cm/s.
12. A still sphere that appears within README.md's limits doesn't tear default cloth, whether that hangs
    from its top or is a flag on a pole. Nor does it throw cloth that hangs from its top at over 3 m/s.

## Other rules
**Input**
- Triangles may be wound either way, or share an edge with several others. One with no area is refused.
- A mesh may start in several pieces, which no step reports.
- A point that no triangle uses moves only if it's pinned. Spheres ignore it.
- Strengths that are given have to be one for each point, so an empty list isn't the same as no paint.
  A strength that's negative or not finite is refused. So is a seam that has under two points, names a
  missing point, or has two in a row that no edge joins.
- A repaint's bad entry is refused even if a later one is for the same point. One that has both faults
  is refused for its missing point.
- A step of 0 seconds is refused, so a paused game shouldn't step.
- A point may be pinned twice in a step only if both pins give the same position.

**Tearing**
- A triangle never breaks. So an edge that can't tear at an end where it's due just stretches, without
  limit.
- A scrap that hangs by a single point stays until an edge there is overstretched. So a rip can leave
  light tatters, which don't count as separate pieces.
- Cloth can tear off a pin. The pinned point stays where it's put, and keeps at least one triangle,
  while the rest leaves on a new point that isn't pinned.
- Points keep their numbers. New ones are added at the end, and none is removed, however far it falls.
- A step lists its openings before its other tears, and the most stretched of each first.

**Seams**
- Around a point of a seam, the panels are the groups of triangles that are joined across edges there
  that no seam runs along, in the mesh as it was made. So a seam along the border adds no panel.
- A stitched point's strength takes in all the seams that were made through it, even one that has
  already opened there, or that runs along the border.
- A stitched point waits a tick only if all of its due edges do. If some don't, it opens, and it's still
  the panel of the most stretched that goes.

**Spheres**
- A pin wins over a sphere, so a pinned point may be inside one. A point that's torn from it there
  starts on the surface.
- A sphere that appears in the cloth moves it aside without giving it speed. If a point was over a tenth
  of an edge deep, its whole piece is pulled in to make slack, or bows out to either side if the sphere
  is at its edge. The damping of its flutter then fades steadily. A piece that's let go inside a sphere
  is treated the same.
- Cloth is between two spheres if it crosses the line between their centers. If they overlap by no more
  than 2.5 cm, it's also between them where they press on the two faces of its border.
- A point leaves two spheres that overlap on one side of the cloth by nearly the shortest way, in
  whichever order they're listed.

**Motion**
- How firmly a piece hangs doesn't depend on another piece's pins, or on how its own move, unless it's
  *snagged*. That's while a pin is moving away from the piece's lowest- or highest-numbered pinned
  point, and is over 5 mm farther from it than when it was pinned or last stopped pulling.
- Flat cloth that's pushed together folds, to either side, even in still air. It starts to once an edge
  is 3% too short, so a default banner that only hangs from its top row stays flat.
- Air that passes the cloth at under 0.5 m/s drags its face in step with that speed, and not with its
  square, so a swing that meets the air face on dies out in 10 to 30 seconds.
- The same calls always give the same results, gusts included.
