# Notes

## Rules that must always hold
1. Tearing never changes the number of triangles, and never leaves one pointing at a missing point.
2. Cloth tears only where strain has exceeded its strength for the set number of ticks.
3. Pinned points stay exactly where the caller puts them.
4. An engine that applies each step's changes has the same mesh as the library, so textures stay put.
5. A piece that comes loose is reported once, in the step that frees it, and nothing holds it back.
6. A step leaves no unpinned point inside a sphere.
7. Bad input is refused and changes nothing, and a position is never NaN or infinite.
