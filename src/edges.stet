// Finds which faces meet at each edge.
import ./mesh { Face, has_three_vertices }

part proofs/edges

// One face's view of an edge. Side `3 * f + k` leaves corner k of face f for the next corner, and
// that first corner goes by the same number.
pub data Side { index: Int, from: Int, to: Int }

pub fn Side.face(self) -> Int { @index / 3 }

// The number of the side's corner that's at `vertex`, which is one of its two ends.
pub fn Side.corner_at(self, vertex: Int) -> Int {
  if vertex == @from { @index } else { 3 * @face() + (@index + 1) % 3 }
}

// The same for all the sides of an edge, whichever way they run.
fn Side.edge(self) -> (Int, Int) { (min(@from, @to), max(@from, @to)) }

pub data Edges {
  // The edges that have two faces.
  inner: List<(Side, Side)> = [],
  // The sides that aren't joined to another, because their edge has one face or more than two.
  open: List<Side> = [],
  // The ends of each edge that has more than two faces.
  branching: List<(Int, Int)> = [],
}

pub fn Edges.of(faces: [Face]) -> Edges {
  proved require every face in faces { has_three_vertices(face) }

  claim result.describes(faces)

  sides = sorted_sides(faces)
  runs = sides.chunks_by(side => side.edge())
  proof runs_are_edges(faces, sides, runs.map(run => copy run))

  var edges = Edges {}
  for at, run in runs {
    invariant every side in edges.open {
      is_side(faces, side) and faces_at(faces, side.from, side.to) != 2
    }

    invariant every pair in edges.inner { is_inner_edge(faces, pair.0, pair.1) }
    invariant every i in 0..at {
      every side in runs[i] { edges.lists(side) }
    }

    invariant edges.branching.all_distinct(edge => edge)
    invariant every edge in edges.branching {
      any i in 0..at { runs[i].size > 2 and runs[i][0].edge() == edge }
    }

    invariant every i in 0..at {
      if runs[i].size > 2 { edges.branching.has(runs[i][0].edge()) }
    }

    if run is [one, other] { edges.inner.push((one, other)) } else { edges.open.extend(run) }
    if run.size > 2 { edges.branching.push(run[0].edge()) }
  }

  edges
}

fn all_sides(faces: [Face]) -> List<Side> {
  proved require every face in faces { has_three_vertices(face) }

  claim are_all_sides(faces, result)

  var sides = List<Side>()
  for index, face in faces {
    invariant sides.size == 3 * index
    invariant every i, side in sides { side.index == i and is_side(faces, side) }
    invariant every a: Int {
      every b: Int {
        if a < b {
          sides.count(side => side.edge() == (a, b)) == faces_at(faces[..index], a, b)
        }
      }
    }

    for k in 0..3 {
      sides.push(Side { index: 3 * index + k, from: face[k], to: face[(k + 1) % 3] })
    }
  }

  prove every side: Side {
    if is_side(faces, side) { sides[side.index] == side }
  }

  sides
}

fn sorted_sides(faces: [Face]) -> List<Side> {
  proved require every face in faces { has_three_vertices(face) }

  claim is_by_edge(result)
  claim are_all_sides(faces, result)

  var sides = all_sides(faces)
  sides.sort_by_int(side => max(side.from, side.to))
  sides.sort_by_int(side => min(side.from, side.to))
  sides
}

// The number of faces that have an edge between two different vertices.
pub spec fn faces_at(faces: [Face], a: Int, b: Int) -> Int {
  faces.count(face => face.has(a) and face.has(b))
}

pub spec fn is_side(faces: [Face], side: Side) -> Bool {
  0 <= side.index < 3 * faces.size
    and side.from == faces[side.index / 3][side.index % 3]
    and side.to == faces[side.index / 3][(side.index + 1) % 3]
}

// Each side of each face is listed, and is paired just if its edge has two faces.
pub spec fn Edges.describes(self, faces: [Face]) -> Bool {
  (every side in @open {
    is_side(faces, side) and faces_at(faces, side.from, side.to) != 2
  })
    and (every pair in @inner { is_inner_edge(faces, pair.0, pair.1) })
    and (every side: Side {
      if is_side(faces, side) { @lists(side) }
    })
    and are_branching_edges(faces, @branching)
}

pub spec fn Edges.lists(self, side: Side) -> Bool {
  @open.has(side) or any pair in @inner { side == pair.0 or side == pair.1 }
}

pub spec fn is_inner_edge(faces: [Face], one: Side, other: Side) -> Bool {
  is_side(faces, one)
    and is_side(faces, other)
    and one.index != other.index
    and ((one.from, one.to) == (other.from, other.to)
      or (one.from, one.to) == (other.to, other.from))
    and faces_at(faces, one.from, one.to) == 2
}

// Each edge that has over two faces is listed once, lower vertex first, and no other is.
pub spec fn are_branching_edges(faces: [Face], edges: [(Int, Int)]) -> Bool {
  edges.all_distinct(edge => edge) and every edge: (Int, Int) {
    edges.has(edge) == (edge.0 < edge.1 and faces_at(faces, edge.0, edge.1) > 2)
  }
}
