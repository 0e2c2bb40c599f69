// Why checking each pair of sides is enough for the whole mesh to be wound alike, and why the
// sides that are left are its border.
part of disk

proof fn pairs_agree(faces: [Face], edges: Edges) {
  require faces.size <= 1 << 56, every face in faces { has_three_vertices(face) }
  require edges.describes(faces), edges.branching.is_empty()
  require every pair in edges.inner { pair.0.from != pair.1.from }

  claim is_wound_alike(faces)

  prove every one in 0..faces.size {
    every other in 0..faces.size {
      every k in 0..3 {
        one == other or not runs_along(faces[other], faces[one][k], faces[one][(k + 1) % 3])
      }
    }
  } by {
    side_is_alone(
      faces,
      edges,
      Side { index: 3 * one + k, from: faces[one][k], to: faces[one][(k + 1) % 3] },
      other,
    )
  }
}

proof fn side_is_alone(faces: [Face], edges: Edges, side: Side, other: Int) {
  require every face in faces { has_three_vertices(face) }
  require edges.describes(faces), edges.branching.is_empty()
  require every pair in edges.inner { pair.0.from != pair.1.from }
  require is_side(faces, side), 0 <= other < faces.size

  claim other == side.index / 3 or not runs_along(faces[other], side.from, side.to)

  if other == side.index / 3 or not runs_along(faces[other], side.from, side.to) { return }
  prove not edges.branching.has((min(side.from, side.to), max(side.from, side.to)))
  prove faces_at(faces, side.from, side.to) == faces_at(faces, side.to, side.from)
  if edges.inner.first_where(pair => side == pair.0 or side == pair.1) is some(pair) {
    twin = if side == pair.0 { pair.1 } else { pair.0 }

    // The side's twin runs the other way, so `other` would be a third face on this edge.
    faces_at_least(faces, side.from, side.to, side.index / 3, other, twin.index / 3)
  }
}

proof fn open_sides_are_the_border(faces: [Face], edges: Edges) {
  require faces.size <= 1 << 56, every face in faces { has_three_vertices(face) }
  require edges.describes(faces), edges.branching.is_empty()
  require every pair in edges.inner { pair.0.from != pair.1.from }

  claim every from: Int {
    every to: Int {
      is_border_edge(faces, from, to) == edges.open.any(side => side.from == from and side.to == to)
    }
  }

  prove every side in edges.open { is_border_edge(faces, side.from, side.to) } by {
    side_is_open(faces, edges, side)
  }

  prove every from: Int {
    every to: Int {
      if is_border_edge(faces, from, to) {
        edges.open.any(side => side.from == from and side.to == to)
      }
    }
  } by {
    if faces.find_where(face => runs_along(face, from, to)) is some(face) {
      k = if faces[face][0] == from { 0 } else if faces[face][1] == from { 1 } else { 2 }
      side_is_open(faces, edges, Side { index: 3 * face + k, from, to })
    }
  }
}

proof fn side_is_open(faces: [Face], edges: Edges, side: Side) {
  require every face in faces { has_three_vertices(face) }
  require edges.describes(faces), edges.branching.is_empty()
  require every pair in edges.inner { pair.0.from != pair.1.from }
  require is_side(faces, side)

  claim edges.open.has(side) == is_border_edge(faces, side.from, side.to)

  prove runs_along(faces[side.index / 3], side.from, side.to)

  if faces.find_where(face => runs_along(face, side.to, side.from)) is some(other) {
    prove not edges.branching.has((min(side.from, side.to), max(side.from, side.to)))
  }
}
