// Turns each pair of neighboring triangles back toward the angle that it has at rest.
//
// A hinge's *fold* is a weighted sum of its four points. It's zero when the two triangles lie flat,
// and its length grows with the angle between them, so there's no trigonometry to do.
import ./batches { Row, lanes, map_array }
import ./geometry { Vector, next_corner, opposite_corner }
import ./mesh { Mesh }
import ./particle { Particle }

// Two triangles that share an edge.
data Hinge {
  // The edge, as a side of each triangle.
  sides: [u32; 2],
  // The two ends of the edge, and then each triangle's tip.
  points: [u32; 4],
  weights: [F64; 4],
  rest_fold_squared: F64,
}

// Returns the hinges of a mesh that's at rest. Triangles may be wound either way, and where three
// or more share an edge, each is hinged to the one before.
fn find_hinges(mesh: Mesh) -> List<Hinge> {
  var hinges = List<Hinge>(), last_sides = Map<(u32, u32), Size>()
  for side in 0..mesh.indices.size {
    edge = mesh.edge(side)
    if last_sides.get(edge) is some(other) and Hinge.between(mesh, side, other) is some(hinge) {
      hinges.push(hinge)
    }

    last_sides[edge] = side
  }

  hinges
}

// Returns none for the two faces of a double-sided triangle, which can't bend apart.
fn Hinge.between(mesh: Mesh, side: Size, other: Size) -> Hinge? {
  sides = [u32(side), u32(other)]
  corners = hinge_corners(sides)
  points = map_array(corners, corner => mesh.indices[corner])
  if points[2] == points[3] { return none }

  places = map_array(corners, corner => mesh.position_at(corner))
  edge = places[1] - places[0]
  var weights = [0.0; 4], width = 0.0
  for tip in 2..4 {
    reach = places[tip] - places[0]
    along = reach.dot(edge) / edge.length_squared()
    height = edge.cross(reach).length() / edge.length()
    weights[0] -= (1.0 - along) / height
    weights[1] -= along / height
    weights[tip] = 1.0 / height
    width += height / 2.0
  }

  // This makes a fine mesh about as stiff as a coarse one.
  for edit weight in weights { weight *= (edge.length() / width).sqrt() }
  Hinge { sides, points, weights, rest_fold_squared: fold(places, weights).length_squared() }
}

fn hinge_corners(sides: [u32; 2]) -> [Size; 4] {
  [sides[0], next_corner(sides[0]), opposite_corner(sides[0]), opposite_corner(sides[1])]
}

fn fold(places: [Vector; 4], weights: [F64; 4]) -> Vector {
  places[0] * weights[0] + places[1] * weights[1] + places[2] * weights[2] + places[3] * weights[3]
}

// Hinges that share no points.
pub type Batch {
  sides: [[u32; 2]; lanes],
  // These two are by a hinge's point, and then by lane.
  points: [[u32; lanes]; 4],
  weights: [[F64; lanes]; 4],
  rest_fold_squared: [F64; lanes],
}

// Returns all the hinges of a mesh that's at rest.
pub fn find_batches(mesh: Mesh) -> List<Batch> {
  hinges = find_hinges(mesh)
  batches.schedule(hinges.map(hinge => hinge.points), mesh.positions.size)
    .map(chosen => Batch.of(map_array(chosen, index => hinges[index])))
}

fn Batch.of(hinges: [Hinge; lanes]) -> Batch {
  Batch {
    sides: map_array(hinges, hinge => hinge.sides),
    points: map_array([0, 1, 2, 3], k => map_array(hinges, hinge => hinge.points[k])),
    weights: map_array([0, 1, 2, 3], k => map_array(hinges, hinge => hinge.weights[k])),
    rest_fold_squared: map_array(hinges, hinge => hinge.rest_fold_squared),
  }
}

// Has each hinge follow its triangles. One whose edge has been torn open loses its weights, and so
// never moves anything again.
pub fn Batch.follow_tears(edit self, mesh: Mesh) {
  for lane, sides in @sides {
    is_torn = mesh.edge(sides[0]) != mesh.edge(sides[1])
    for k, corner in hinge_corners(sides) {
      @points[k][lane] = mesh.indices[corner]
      if is_torn { @weights[k][lane] = 0.0 }
    }
  }
}

// Corrects every hinge once. `firmness` is the stiffness times the square of the substep.
pub simd fn correct(edit particles: [Particle], all: [Batch], firmness: F64) {
  for batch in all {
    var a = Row.load(particles, batch.points[0]), b = Row.load(particles, batch.points[1])
    var c = Row.load(particles, batch.points[2]), d = Row.load(particles, batch.points[3])
    for lane in 0..lanes {
      (wa, wb) = (batch.weights[0][lane], batch.weights[1][lane])
      (wc, wd) = (batch.weights[2][lane], batch.weights[3][lane])
      bend = a.position(lane) * wa
        + b.position(lane) * wb
        + c.position(lane) * wc
        + d.position(lane) * wd
      mobility = a.inverse_mass[lane] * wa * wa
        + b.inverse_mass[lane] * wb * wb
        + c.inverse_mass[lane] * wc * wc
        + d.inverse_mass[lane] * wd * wd

      // As in stretching, this ratio is the share of the fold that's too much. The tiny term keeps
      // a flat hinge from dividing 0 by 0.
      (now, rest) = (bend.length_squared(), batch.rest_fold_squared[lane])
      push =
        bend * (firmness * (rest - now) / ((now + rest + 1e-100) * (1.0 + firmness * mobility)))
      a.push(lane, push * wa)
      b.push(lane, push * wb)
      c.push(lane, push * wc)
      d.push(lane, push * wd)
    }

    a.store(edit particles, batch.points[0])
    b.store(edit particles, batch.points[1])
    c.store(edit particles, batch.points[2])
    d.store(edit particles, batch.points[3])
  }
}
