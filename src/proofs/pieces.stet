// Why merging the two faces of each inner edge finds the pieces.
part of pieces

spec fn are_firsts(faces: [Face], edges: Edges, firsts: [Size]) -> Bool {
  firsts.size == faces.size
    and (every face, first in firsts {
      first <= face and firsts[first] == first and are_connected(faces, face, first)
    })
    and every pair in edges.inner { firsts.get(pair.0.index / 3) == firsts.get(pair.1.index / 3) }
}

proof fn pair_is_joined(faces: [Face], one: Side, other: Side) {
  require is_inner_edge(faces, one, other)

  claim are_connected(faces, one.index / 3, other.index / 3)
}

proof fn joined_faces_are_merged(
  faces: [Face],
  edges: Edges,
  firsts: [Size],
  one: Int,
  other: Int,
) {
  require faces.size <= 1 << 56, every face in faces { has_three_vertices(face) }
  require edges.describes(faces), are_firsts(faces, edges, firsts)
  require 0 <= one < faces.size, 0 <= other < faces.size, are_joined(faces, one, other)

  claim firsts[one] == firsts[other]

  prove every k in 0..3 {
    if faces[other].has(faces[one][k])
        and faces[other].has(faces[one][(k + 1) % 3])
        and faces_at(faces, faces[one][k], faces[one][(k + 1) % 3]) == 2 {
      firsts[one] == firsts[other]
    }
  } by {
    side = Side { index: 3 * one + k, from: faces[one][k], to: faces[one][(k + 1) % 3] }
    prove is_side(faces, side) and edges.lists(side) and not edges.open.has(side)
    if edges.inner.first_where(pair => side == pair.0 or side == pair.1) is some(pair) {
      twin = if side == pair.0 { pair.1 } else { pair.0 }
      prove is_side(faces, twin) and twin.index / 3 != one and firsts[twin.index / 3] == firsts[one]
      prove faces[twin.index / 3].has(side.from) and faces[twin.index / 3].has(side.to)
      faces_at_least(faces, side.from, side.to, one, other, twin.index / 3)
    }
  }
}

proof fn firsts_are_counted(faces: [Face], edges: Edges, firsts: [Size]) {
  require faces.size <= 1 << 48, every face in faces { has_three_vertices(face) }
  require edges.describes(faces), are_firsts(faces, edges, firsts)

  claim piece_count(faces) == range_list(0, faces.size).count(face => firsts[face] == face)

  prove every one in 0..faces.size {
    every other in 0..faces.size {
      if are_joined(faces, one, other) { firsts[one] == firsts[other] }
    }
  } by {
    joined_faces_are_merged(faces, edges, firsts, one, other)
  }

  prove every face in 0..faces.size { starts_a_piece(faces, face) == (firsts[face] == face) } by {
    if firsts[face] == face {
      // Painting just this piece tells the face from every earlier one.
      colors = firsts.map(first => first == face)
      prove keeps_joins(faces, colors)
      prove every earlier in 0..face { colors.get(face) != colors.get(earlier) }
    } else {
      prove are_connected(faces, face, firsts[face])
    }
  }

  count_same(
    range_list(0, faces.size),
    face => starts_a_piece(faces, face),
    face => firsts[face] == face,
  )
}
