// Accepts a mesh that's a disk, and traces its border.
import ./edges { Edges, Side }
import ./mesh { Mesh }
import ./refusal { Refusal }
import ./topology

pub type Disk {
  pub readonly edges: Edges,
  // Counterclockwise as seen from the front, starting from the lowest index.
  pub readonly border: List<Int>,
}

pub fn Disk.of(mesh: Mesh) -> Disk fails Refusal {
  edges = Edges.of(mesh.faces)
  counts = topology.count(mesh, edges)
  if not counts.is_disk() { fail :not_a_disk(counts) }
  for (one, other) in edges.inner {
    if one.from == other.from { fail :mixed_winding(one.face(), other.face()) }
  }

  Disk { border: trace_border(edges.open), edges }
}

// The inner edges that join two border vertices, as pairs of indexes into the border.
pub fn Disk.chords(self) -> List<(Int, Int)> {
  var place_of = Map<Int, Int>()
  for place, vertex in @border { place_of[vertex] = place }
  @edges.inner.filter_map(((side, _)) => (try place_of.get(side.from), try place_of.get(side.to)))
}

fn trace_border(sides: [Side]) -> List<Int> {
  next = Map.of(sides, side => (side.from, side.to))
  var vertex = next.keys().min() else panic("a disk has a border"), border = List<Int>()
  for _ in sides {
    border.push(vertex)
    vertex = next.get(vertex) else panic("a disk's border is a loop")
  }

  border
}
