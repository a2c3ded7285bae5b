// Finds enough triangles to have a side along every edge.
//
// An inner edge is a side of two triangles, and one of them can pull for both. So about every other
// triangle can be left out of a pass.
import ./mesh { Mesh }
import ./stretching { Batch, batches_of }
import ./twins { Twins }

pub type Cover {
  // For each triangle. All the sides of one that's left out have twins that aren't.
  is_left_out: List<Bool>,
  // The triangles that it was made with, and those that tears have added.
  first: List<Batch>,
  added: List<Batch> = [],
}

pub fn Cover.new(mesh: Mesh, twins: Twins, rest_lengths: [F64]) -> Cover {
  var is_left_out = List.filled(mesh.triangle_count(), false), kept = List<Size>()
  for triangle in 0..mesh.triangle_count() {
    own = twins.of_side[3 * triangle..3 * triangle + 3]
    is_left_out[triangle] = own.all(twin => twin is some(side) and not is_left_out[side / 3])
    if not is_left_out[triangle] { kept.push(triangle) }
  }

  Cover { is_left_out, first: batches_of(kept, mesh, rest_lengths) }
}

pub fn Cover.has(self, triangle: Size) -> Bool { not @is_left_out[triangle] }

pub fn Cover.batches(self) -> List<Batch> { @first + @added }

// Returns how many sides this one pulls for, counting itself.
pub fn Cover.weight(self, side: Size, twins: Twins) -> F64 {
  if twins.of_side[side] is some(twin) and @is_left_out[twin / 3] { 2.0 } else { 1.0 }
}

// Catches up with a mesh whose points have been split, once `twins` has. A triangle that's been
// torn from a twin has to pull for itself.
pub fn Cover.follow_tears(edit self, mesh: Mesh, twins: Twins, rest_lengths: [F64]) {
  var added = Set.of(@added.flat_map(batch => batch.triangles))
  for side, twin in twins.of_side {
    if twin is none and replace(edit @is_left_out[side / 3], false) { added.add(side / 3) }
  }

  for edit batch in @first { batch.follow_tears(mesh) }
  @added = batches_of(added.keys(), mesh, rest_lengths)
}
