// Groups a mesh's faces into pieces.
import graph { UnionFind }
import ./edges { Edges, faces_at, faces_at_least, is_inner_edge, is_side, Side }
import ./mesh { Face, has_three_vertices }

part proofs/pieces

pub data Pieces {
  count: Int,
  // For each face, the first face of its piece.
  firsts: List<Size>,
}

pub fn Pieces.of(faces: [Face], edges: Edges) -> Pieces {
  proved require edges.describes(faces), every face in faces { has_three_vertices(face) }

  claim result.count == piece_count(faces)

  firsts = merge_faces(faces, edges)
  proof firsts_are_counted(faces, edges, firsts)
  var count = 0
  for face, first in firsts { count += Int(first == face) }

  Pieces { count, firsts }
}

fn merge_faces(faces: [Face], edges: Edges) -> List<Size> {
  proved require every pair in edges.inner { is_inner_edge(faces, pair.0, pair.1) }

  claim are_firsts(faces, edges, result)

  var sets = UnionFind.new()
  for at, pair in edges.inner {
    invariant every k in 0..faces.size { are_connected(faces, k, sets.smallest_in_set(k)) }
    invariant every i in 0..at {
      sets.smallest_in_set(edges.inner[i].0.index / 3)
        == sets.smallest_in_set(edges.inner[i].1.index / 3)
    }

    proof pair_is_joined(faces, pair.0, pair.1)
    _ = sets.union(pair.0.face(), pair.1.face())
  }

  sets.labels(faces.size)
}

// Each piece has one face that isn't connected to an earlier one.
pub spec fn piece_count(faces: [Face]) -> Int {
  range_list(0, faces.size).count(face => starts_a_piece(faces, face))
}

spec fn starts_a_piece(faces: [Face], face: Int) -> Bool {
  every earlier in 0..face { not are_connected(faces, face, earlier) }
}

// No painting in two colors can tell them apart, if joined faces have to match.
spec fn are_connected(faces: [Face], one: Int, other: Int) -> Bool {
  every colors: List<Bool> {
    if keeps_joins(faces, colors) { colors.get(one) == colors.get(other) }
  }
}

spec fn keeps_joins(faces: [Face], colors: [Bool]) -> Bool {
  colors.size == faces.size and every one in 0..faces.size {
    every other in 0..faces.size {
      if are_joined(faces, one, other) { colors[one] == colors[other] }
    }
  }
}

// They share an edge that no third face has.
spec fn are_joined(faces: [Face], one: Int, other: Int) -> Bool {
  require 0 <= one < faces.size, 0 <= other < faces.size

  any k in 0..3 {
    faces[other].has(faces[one][k])
      and faces[other].has(faces[one][(k + 1) % 3])
      and faces_at(faces, faces[one][k], faces[one][(k + 1) % 3]) == 2
  }
}
