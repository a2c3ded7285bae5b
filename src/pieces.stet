// Works out which triangles still hang together. Two do if they share a point.
import graph { UnionFind }
import ./mesh { Mesh }
import ./piece_rules {
  are_pieces, hang_together, is_held, keeps_together, reports, reports_pins, triangles_of,
}
import ./scene { Pin }

// A piece of cloth that has just separated from another.
pub data Piece {
  // Pieces are numbered from 0, in the order that they appear.
  number: u32,
  // The piece that it was torn from.
  parent: u32,
  // Whether one of this step's pins holds it. If none does, it's free to fall.
  is_pinned: Bool,
  // Its triangles, in ascending order.
  triangles: List<u32>,
}

pub type Pieces {
  // For each triangle, the number of its piece.
  pub readonly numbers: List<u32>,
  pub readonly count: Size,
}
  claim every number in @numbers { number < @count }
  claim every number in 0..@count {
    any used in @numbers { used == number }
  }

// Numbers the pieces of a mesh, in the order of their first triangles.
pub fn Pieces.new(mesh: Mesh) -> Pieces {
  claim are_pieces(result.numbers, mesh.indices)

  roots = find_roots(mesh)
  var numbers = List<u32>()
  var number_of_root = List<u32?>.filled(mesh.positions.size, none)
  var count = 0
  for triangle, root in roots {
    invariant numbers.size == triangle
    invariant every done, number in numbers { number_of_root[roots[done]] == number }
    invariant every known in number_of_root {
      if known is some(number) { number < count }
    }

    invariant every a, first in number_of_root {
      every b, second in number_of_root {
        if first is not none and first == second { a == b }
      }
    }

    number = number_of_root[root] else u32(count)
    if number == count { count += 1 }
    number_of_root[root] = number
    numbers.push(number)
  }

  Pieces { numbers, count }
}

// Catches up with a mesh whose points have been split, and returns the new pieces.
pub fn Pieces.follow_tears(edit self, mesh: Mesh, pins: [Pin]) -> List<Piece> {
  proved require keeps_together(@numbers, mesh.indices)
  claim are_pieces(@numbers, mesh.indices)
  claim reports(result, old self, self)
  claim reports_pins(result, @numbers, mesh.indices, pins)

  found = Pieces.new(mesh)
  parts = @describe(found, mesh, pins)
  leaving = choose_leaving(parts, @count)
  renumbered = renumber(parts, leaving, @count)
  numbers = found.numbers.map(part => renumbered[part])

  // No two parts get the same number, so each still has its own triangles and pins.
  proof same_pieces(found.numbers, numbers, mesh.indices)
  prove every part, number in renumbered {
    triangles_of(numbers, number) == triangles_of(found.numbers, part)
  } by {
    same_triangles(numbers, number, found.numbers, part)
  }

  prove every part, number in renumbered {
    is_held(number, numbers, mesh.indices, pins) == parts[part].is_pinned
  }

  // Every old number has an heir, and every new one a part, so none is left unused.
  prove every number in renumbered { numbers.has(number) }
  prove every number in 0..@count {
    any part in parts { part.parent == number }
  }

  prove every number in 0..@count {
    any kept in renumbered { kept == number }
  }

  prove every number in @count..@count + leaving.size {
    renumbered[leaving[number - @count]] == number
  }

  self = Pieces { numbers, count: @count + leaving.size }
  leaving.map(part => Piece { ..parts[part], number: renumbered[part] })
}

// Describes each of the pieces that were `found`, as a part of one of these.
fn Pieces.describe(self, found: Pieces, mesh: Mesh, pins: [Pin]) -> List<Piece> {
  proved require keeps_together(@numbers, mesh.indices) and are_pieces(found.numbers, mesh.indices)
  claim result.size == found.count
  claim every triangle, number in @numbers { result[found.numbers[triangle]].parent == number }
  claim every number, part in result {
    part.parent < @count
      and part.triangles == triangles_of(found.numbers, number)
      and part.is_pinned == is_held(number, found.numbers, mesh.indices, pins)
  }

  groups = found.list_triangles()
  held = found.find_held(mesh, pins)
  List.filled_by(found.count, number => Piece {
    number: u32(number),
    parent: @numbers[groups[number][0]],
    is_pinned: held[number],
    triangles: groups[number],
  })
}

// Returns the triangles of each piece.
fn Pieces.list_triangles(self) -> List<List<u32>> {
  claim result.size == @count
  claim every number, group in result { group == triangles_of(@numbers, number) }

  var groups = List.filled(@count, List<u32>())
  for triangle, number in @numbers {
    invariant every other, group in groups {
      group == range_list(0, triangle).filter(done => @numbers[done] == other)
    }

    groups[number].push(u32(triangle))
  }

  groups
}

// Says for each piece whether a pin holds it.
fn Pieces.find_held(self, mesh: Mesh, pins: [Pin]) -> List<Bool> {
  claim result.size == @count
  claim every number, held in result { held == is_held(number, @numbers, mesh.indices, pins) }

  var has_pin = List.filled(mesh.positions.size, false), held = List.filled(@count, false)
  for index, pin in pins {
    invariant every point, has in has_pin {
      has == any done in pins[..index] { done.point == point }
    }

    has_pin[pin.point] = true
  }

  for corner, point in mesh.indices {
    if has_pin[point] { held[@numbers[corner / 3]] = true }
  }

  held
}

// Returns the positions of the parts that become new pieces. One part of each old piece keeps its
// number. That's a pinned one if there is one, so that what falls away is always reported, and then
// the largest.
fn choose_leaving(parts: [Piece], old_count: Size) -> List<Size> {
  proved require every part in parts { part.parent < old_count }
  claim result.all_distinct(part => part) and every part in result { part < parts.size }
  claim every a, first in parts {
    every b in 0..a {
      first.parent != parts[b].parent or result.has(a) or result.has(b)
    }
  }

  claim every part in result {
    any heir, kept in parts {
      kept.parent == parts[part].parent and not result.has(heir) and not outranks(parts[part], kept)
    }
  }

  var heirs = List<Size?>.filled(old_count, none)
  for index, part in parts {
    invariant every parent, known in heirs {
      if known is some(heir) { heir < index and parts[heir].parent == parent }
    }

    invariant every done in parts[..index] {
      heirs[done.parent] is some(heir) and not outranks(done, parts[heir])
    }

    if heirs[part.parent] is some(heir) and parts[heir].rank() <= part.rank() { continue }
    heirs[part.parent] = index
  }

  var leaving = List<Size>()
  for index, part in parts {
    invariant leaving.all_distinct(done => done) and every done in leaving { done < index }
    invariant every done in 0..index { leaving.has(done) == (heirs[parts[done].parent] != done) }

    if heirs[part.parent] != index { leaving.push(index) }
  }

  spec unsorted = leaving
  leaving.sort_by(part => parts[part].rank())
  prove every part in 0..parts.size { leaving.has(part) == unsorted.has(part) }
  leaving
}

fn Piece.rank(self) -> (Bool, Int) { (not @is_pinned, -@triangles.size) }

spec fn outranks(a: Piece, b: Piece) -> Bool {
  if a.is_pinned == b.is_pinned { a.triangles.size > b.triangles.size } else { a.is_pinned }
}

// Returns each part's number from now on.
fn renumber(parts: [Piece], leaving: [Size], old_count: Size) -> List<u32> {
  proved require leaving.all_distinct(part => part)
  claim result.size == parts.size
  claim every index, part in leaving { part < parts.size and result[part] == old_count + index }
  claim every part, number in result { leaving.has(part) or number == parts[part].parent }

  var numbers = parts.map(part => part.parent)
  for index, part in leaving { numbers[part] = u32(old_count + index) }
  numbers
}

// Numbering pieces differently doesn't change what they are.
proof fn same_pieces(numbers: [u32], others: [u32], indices: [u32]) {
  require are_pieces(numbers, indices), others.size == numbers.size
  require every a in 0..numbers.size {
    every b in 0..numbers.size { (numbers[a] == numbers[b]) == (others[a] == others[b]) }
  }

  claim are_pieces(others, indices)
}

proof fn same_triangles(numbers: [u32], number: Int, others: [u32], other: Int) {
  require others.size == numbers.size
  require every triangle in 0..numbers.size {
    (numbers[triangle] == number) == (others[triangle] == other)
  }

  claim triangles_of(numbers, number) == triangles_of(others, other)
}

// Returns for each triangle the lowest point of its piece.
fn find_roots(mesh: Mesh) -> List<u32> {
  spec indices = mesh.indices
  claim are_pieces(result, indices)
  claim every root in result { root < mesh.positions.size }

  var joins = UnionFind.new()
  for triangle in 0..mesh.triangle_count() {
    invariant every corner in 0..3 * triangle {
      joins.smallest_in_set(indices[corner]) == joins.smallest_in_set(indices[corner / 3 * 3])
    }

    // The first invariant says that enough is joined, and this one that nothing else is.
    invariant joins_no_more(joins, indices)

    join(edit joins, mesh, 3 * triangle, 3 * triangle + 1)
    join(edit joins, mesh, 3 * triangle, 3 * triangle + 2)
  }

  roots = joins.labels(mesh.positions.size)
  List.filled_by(mesh.triangle_count(), triangle => u32(roots[mesh.indices[3 * triangle]]))
}

// Joins the points at two corners of one triangle.
fn join(edit joins: UnionFind, mesh: Mesh, a: Size, b: Size) {
  proved require a < mesh.indices.size and b < mesh.indices.size and a / 3 == b / 3
  proved require joins_no_more(joins, mesh.indices)
  claim joins_no_more(joins, mesh.indices)

  _ = joins.union(mesh.indices[a], mesh.indices[b])
}

// Whether points have only been joined if their triangles hang together.
spec fn joins_no_more(joins: UnionFind, indices: [u32]) -> Bool {
  indices.size % 3 == 0 and every a, point in indices {
    every b, other in indices {
      if joins.smallest_in_set(point) == joins.smallest_in_set(other) {
        hang_together(a / 3, b / 3, indices)
      }
    }
  }
}
