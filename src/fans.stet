// The corners that share a point are its *fan*. This finds fans, and how their triangles lie.
import ./fabric { Fabric }
import ./geometry { next_corner, opposite_corner }
import ./mesh { Mesh }
import ./tear_rules { behind_of, fan_of, hindmost_of, is_closed, is_joined, share_edge }

// Returns each point's fan.
pub fn find_fans(mesh: Mesh) -> List<List<Size>> {
  claim result.size == mesh.positions.size
  claim every point, fan in result { fan == fan_of(mesh.indices, point) }

  var fans = List.filled(mesh.positions.size, List<Size>())
  for corner, point in mesh.indices {
    invariant every other, fan in fans {
      fan == range_list(0, corner).filter(done => mesh.indices[done] == other)
    }

    fans[point].push(corner)
  }

  fans
}

// Returns the corner of a fan that's farthest behind the side from `end` to `toward`, and all of
// those that are behind it.
pub fn look_back(end: Size, toward: Size, fabric: Fabric, fan: [Size]) -> (Size?, List<Size>) {
  spec rest = fabric.rest_positions
  claim result.0 == hindmost_of(fan, end, toward, rest)
  claim result.1 == behind_of(fan, end, toward, rest)

  var hindmost: Size? = none, least = 0.0, behind = List<Size>()
  for index, corner in fan {
    invariant hindmost == hindmost_of(fan[..index], end, toward, rest)
    invariant if hindmost is some(best) {
      identical(least, tear_rules.lead(rest, best, end, toward))
    }

    if corner == end { continue }
    lead = fabric.lead(corner, end, toward)
    if lead < 0.0 { behind.push(corner) }
    if hindmost is none or lead < least { (hindmost, least) = (corner, lead) }
  }

  (hindmost, behind)
}

// Returns `start`, and those corners of a fan that can be reached from it across shared edges.
pub fn joined_to(start: Size, corners: [Size], mesh: Mesh) -> Set<Size> {
  claim result.has(start) and every corner in result { corner == start or corners.has(corner) }
  claim every corner: Size {
    result.has(corner) == is_joined(start, corner, corners, mesh.indices)
  }

  var reached = Set<Size>.of([start]), waiting: List<Size> = [start]
  while waiting.pop() is some(from) {
    invariant reached.has(start) and every corner in waiting { reached.has(corner) }
    invariant every corner in reached { corner == start or corners.has(corner) }
    invariant every corner in reached { is_joined(start, corner, corners, mesh.indices) }
    invariant every done in reached {
      waiting.has(done) or every corner in corners {
        if share_edge(mesh.indices, done, corner) { reached.has(corner) }
      }
    }

    ends = neighbors(mesh, from)
    for index, corner in corners {
      invariant reached.has(start)
        and reached.has(from)
        and every other in waiting { reached.has(other) }
      invariant every other in reached { other == start or corners.has(other) }
      invariant every other in reached { is_joined(start, other, corners, mesh.indices) }
      invariant every done in reached {
        done == from or waiting.has(done) or every other in corners {
          if share_edge(mesh.indices, done, other) { reached.has(other) }
        }
      }

      invariant every other in corners[..index] {
        if share_edge(mesh.indices, from, other) { reached.has(other) }
      }

      if neighbors(mesh, corner).any(point => ends.has(point)) and not reached.has(corner) {
        reached.add(corner)
        waiting.push(corner)
      }
    }
  }

  prove is_closed(reached.keys(), corners, mesh.indices)
  reached
}

// Returns the other two points of a corner's triangle.
pub fn neighbors(mesh: Mesh, corner: Size) -> [u32; 2] {
  [mesh.indices[next_corner(corner)], mesh.indices[opposite_corner(corner)]]
}

// Returns the points around the outside of these corners' triangles.
pub fn rim(corners: [Size], mesh: Mesh) -> Set<u32> {
  var points = Set<u32>()
  for corner in corners { points.extend(neighbors(mesh, corner)) }
  points
}
