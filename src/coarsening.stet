// Makes ever coarser versions of a disk, by merging inner vertices into their inner neighbors. The
// border is left alone, and every vertex keeps its index.
import math
import vectors { Vec3 }
import ./mesh { Face, at_corners }

// The faces on the edge from `vertex` to `into` go, and its other faces get `into` in its place.
pub data Merge { vertex: Int, into: Int }

// A disk, and the merges that lead to the next coarser one. No two of them remove neighbors.
pub data Level { faces: List<Face>, merges: List<Merge> }

// Merging a vertex puts off its neighbors until the next level. So one with more inner neighbors
// than this goes last, or a cone would lose just its tip at each level.
const few_neighbors = 8

// The first level is the disk itself. In the last, no edge joins two inner vertices.
pub fn levels(faces: [Face], is_inner: [Bool], positions: [Vec3<F64>]) -> List<Level> {
  var all = List<Level>(), current = copy faces
  loop {
    merges = choose_merges(current, is_inner, positions)
    all.push(Level { faces: current, merges })
    if merges.is_empty() { return all }

    var targets = List.filled_by(is_inner.size, vertex => vertex)
    for merge in merges { targets[merge.vertex] = merge.into }
    for edit face in current { face = at_corners(face, vertex => targets[vertex]) }
    current.retain(([a, b, c]) => a != b and b != c and c != a)
  }
}

// The other two corners of each face at a vertex.
type Ring = List<(Int, Int)>

fn choose_merges(faces: [Face], is_inner: [Bool], positions: [Vec3<F64>]) -> List<Merge> {
  // These only have the edges that leave an inner vertex.
  var rings = List.filled(is_inner.size, Ring()), edges = Set<(Int, Int)>()
  for [a, b, c] in faces {
    for (from, to, third) in [(a, b, c), (b, c, a), (c, a, b)] {
      if not is_inner[from] { continue }
      rings[from].push((to, third))
      edges.add((from, to))
    }
  }

  is_hub = rings.map(ring => ring.count(((neighbor, _)) => is_inner[neighbor]) > few_neighbors)
  var candidates = edges.keys().filter(((_, into)) => is_inner[into])
  candidates.sort_by(((vertex, into)) => {
    if is_hub[vertex] {
      F64.infinity()
    } else {
      damage(Merge { vertex, into }, rings[vertex], positions)
    }
  })

  var merges = List<Merge>(), has_changed = List.filled(is_inner.size, false)
  for (vertex, into) in candidates {
    if has_changed[vertex] { continue }

    // The edge's two faces give its ends two neighbors in common. With a third, the result wouldn't
    // be a disk.
    if rings[vertex].count(((neighbor, _)) => edges.has((into, neighbor))) > 2 { continue }
    merges.push(Merge { vertex, into })
    has_changed[vertex] = true
    for (neighbor, _) in rings[vertex] {
      has_changed[neighbor] = true
      if neighbor != into { edges.extend([(into, neighbor), (neighbor, into)]) }
    }
  }

  merges
}

// In proportion to the volume that the faces sweep as the vertex moves. The edge's length only
// decides where the surface is about flat. By length alone, a tube's edges come to spiral around
// it, and leave a twist in the map that no relaxing undoes.
fn damage(merge: Merge, ring: Ring, positions: [Vec3<F64>]) -> F64 {
  from = positions[merge.vertex]
  move = positions[merge.into] - from
  swept =
    math.sum_of(ring, ((a, b)) => (positions[a] - from).cross(positions[b] - from).dot(move).abs())
  swept + 1e-5 * move.length().powi(3)
}
