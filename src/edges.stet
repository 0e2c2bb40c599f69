// Finds which faces meet at each edge.
import ./mesh { Face }

// One face's view of an edge. Side `3 * f + k` leaves corner k of face f for the next corner, and
// that first corner goes by the same number.
pub data Side { index: Int, from: Int, to: Int }

pub fn Side.face(self) -> Int { @index / 3 }

// The number of the side's corner that's at `vertex`, which is one of its two ends.
pub fn Side.corner_at(self, vertex: Int) -> Int {
  if vertex == @from { @index } else { 3 * @face() + (@index + 1) % 3 }
}

pub data Edges {
  // The edges that have two faces.
  inner: List<(Side, Side)> = [],
  // The sides that aren't joined to another, because their edge has one face or more than two.
  open: List<Side> = [],
  // The number of edges that have more than two faces.
  branching: Int = 0,
}

pub fn Edges.of(faces: [Face]) -> Edges {
  var sides = List<Side>()
  for index, face in faces {
    for k in 0..3 {
      sides.push(Side { index: 3 * index + k, from: face[k], to: face[(k + 1) % 3] })
    }
  }

  sides.sort_by_int(side => max(side.from, side.to))
  sides.sort_by_int(side => min(side.from, side.to))

  var edges = Edges {}
  for edge in sides.chunks_by(side => (min(side.from, side.to), max(side.from, side.to))) {
    if edge is [one, other] { edges.inner.push((one, other)) } else { edges.open.extend(edge) }
    if edge.size > 2 { edges.branching += 1 }
  }

  edges
}
