// Turns each pair of neighboring triangles back toward the angle that it has at rest.
//
// A hinge's *fold* is a weighted sum of its four points. It's zero when the two triangles lie flat,
// and its length grows with the angle between them, so there's no trigonometry to do.
import arrays
import ./geometry { Vector, next_corner, opposite_corner }
import ./mesh { Mesh }
import ./particle { Particle }

// Two triangles that share an edge.
pub data Hinge {
  // The edge, as a side of each triangle.
  sides: [u32; 2],
  // The two ends of the edge, and then each triangle's tip.
  points: [u32; 4],
  weights: [F64; 4],
  rest_fold_squared: F64,
}

// Returns the hinges of a mesh that's at rest. Triangles may be wound either way, and where three
// or more share an edge, each is hinged to the one before.
pub fn find_hinges(mesh: Mesh) -> List<Hinge> {
  var hinges = List<Hinge>(), last_sides = Map<(u32, u32), Size>()
  for side in 0..mesh.indices.size {
    edge = mesh.edge(side)
    if last_sides.get(edge) is some(other) and Hinge.between(mesh, side, other) is some(hinge) {
      hinges.push(hinge)
    }

    last_sides[edge] = side
  }

  hinges
}

// Returns none for the two faces of a double-sided triangle, which can't bend apart.
fn Hinge.between(mesh: Mesh, side: Size, other: Size) -> Hinge? {
  sides = [u32(side), u32(other)]
  corners = hinge_corners(sides)
  points = arrays.map(corners, corner => mesh.indices[corner])
  if points[2] == points[3] { return none }

  places = arrays.map(corners, corner => mesh.position_at(corner))
  edge = places[1] - places[0]
  var weights = [0.0; 4], width = 0.0
  for tip in 2..4 {
    reach = places[tip] - places[0]
    along = reach.dot(edge) / edge.length_squared()
    height = edge.cross(reach).length() / edge.length()
    weights[0] -= (1.0 - along) / height
    weights[1] -= along / height
    weights[tip] = 1.0 / height
    width += height / 2.0
  }

  // This makes a fine mesh about as stiff as a coarse one.
  for edit weight in weights { weight *= (edge.length() / width).sqrt() }
  Hinge { sides, points, weights, rest_fold_squared: fold(places, weights).length_squared() }
}

fn hinge_corners(sides: [u32; 2]) -> [Size; 4] {
  [sides[0], next_corner(sides[0]), opposite_corner(sides[0]), opposite_corner(sides[1])]
}

// Drops the hinges whose edge has been torn open, and has the others follow their triangles.
pub fn follow_tears(edit hinges: List<Hinge>, mesh: Mesh) {
  hinges.retain(hinge => mesh.edge(hinge.sides[0]) == mesh.edge(hinge.sides[1]))
  for edit hinge in hinges {
    hinge.points = arrays.map(hinge_corners(hinge.sides), corner => mesh.indices[corner])
  }
}

fn fold(places: [Vector; 4], weights: [F64; 4]) -> Vector {
  places[0] * weights[0] + places[1] * weights[1] + places[2] * weights[2] + places[3] * weights[3]
}

// Corrects every hinge once. `firmness` is the stiffness times the square of the substep.
pub fn correct(edit particles: [Particle], hinges: [Hinge], firmness: F64) {
  for hinge in hinges {
    bend = fold(arrays.map(hinge.points, point => particles[point].position), hinge.weights)
    squared = bend.length_squared()
    if squared == 0.0 { continue }

    var mobility = 0.0
    for k, weight in hinge.weights {
      mobility += particles[hinge.points[k]].inverse_mass * weight * weight
    }

    // As in stretching, this ratio is the share of the fold that's too much.
    push = bend * (
      firmness * (squared - hinge.rest_fold_squared)
        / ((squared + hinge.rest_fold_squared) * (1.0 + firmness * mobility))
    )
    for k, weight in hinge.weights {
      edit particle = particles[hinge.points[k]]
      particle.position -= push * (particle.inverse_mass * weight)
    }
  }
}
