// Says what a piece of cloth is. Only claims use this, and src/pieces.stet is held to it.
import ./pieces { Piece, Pieces }
import ./scene { Pin }

// Whether there's a label for each triangle, which is the same for any two that share a point.
pub spec fn keeps_together(labels: [u32], indices: [u32]) -> Bool {
  3 * labels.size == indices.size and every a, point in indices {
    every b, other in indices {
      if point == other { labels[a / 3] == labels[b / 3] }
    }
  }
}

// Whether a chain of shared points joins two triangles. It does if there's no way to label them
// differently without parting two triangles that share a point.
pub spec fn hang_together(a: Int, b: Int, indices: [u32]) -> Bool {
  require 0 <= a < indices.size / 3, 0 <= b < indices.size / 3

  every labels: List<u32> {
    if keeps_together(labels, indices) { labels[a] == labels[b] }
  }
}

// Whether triangles have the same number exactly if they hang together.
pub spec fn are_pieces(numbers: [u32], indices: [u32]) -> Bool {
  opaque

  claim if result { keeps_together(numbers, indices) }

  keeps_together(numbers, indices) and every a, first in numbers {
    every b, second in numbers {
      if first == second { hang_together(a, b, indices) }
    }
  }
}

// Returns the triangles that have this number, in ascending order.
pub spec fn triangles_of(numbers: [u32], number: Int) -> [Int] {
  claim every triangle in result { 0 <= triangle < numbers.size and numbers[triangle] == number }
  claim every triangle, other in numbers {
    if other == number { result.has(triangle) }
  }

  range_list(0, numbers.size).filter(triangle => numbers[triangle] == number)
}

// Whether a pin holds a triangle that has this number.
pub spec fn is_held(number: Int, numbers: [u32], indices: [u32], pins: [Pin]) -> Bool {
  any corner, point in indices {
    corner / 3 < numbers.size
      and numbers[corner / 3] == number
      and any pin in pins { pin.point == point }
  }
}

// Whether `separated` lists each piece that's new in `after`, and no other.
pub spec fn reports(separated: [Piece], before: Pieces, after: Pieces) -> Bool {
  after.count == before.count + separated.size
    and after.numbers.size == before.numbers.size
    and (every triangle, number in after.numbers {
      number == before.numbers[triangle] or number >= before.count
    })
    and every index, piece in separated {
      piece.number == before.count + index
        and piece.triangles == triangles_of(after.numbers, piece.number)
        and every triangle in piece.triangles { before.numbers[triangle] == piece.parent }
    }
}

// Whether each piece says truly if it's pinned, and a pinned one has left a parent that's pinned
// too.
pub spec fn reports_pins(separated: [Piece], numbers: [u32], indices: [u32], pins: [Pin]) -> Bool {
  every piece in separated {
    piece.is_pinned == is_held(piece.number, numbers, indices, pins)
      and (not piece.is_pinned or is_held(piece.parent, numbers, indices, pins))
  }
}
