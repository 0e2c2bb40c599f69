// Accepts a mesh that's a disk, and traces its border.
import ./border as borders { is_border_edge, is_border_of }
import ./edges { Edges, Side, faces_at, faces_at_least, is_side }
import ./mesh { Face, Mesh, has_three_vertices, runs_along }
import ./refusal { Refusal }
import ./topology

part proofs/disk

pub type Disk {
  pub readonly edges: Edges,
  // Counterclockwise as seen from the front, starting from the lowest index.
  pub readonly border: List<Int>,
}

pub fn Disk.of(mesh: Mesh) -> Disk fails Refusal {
  claim if succeeds {
    is_wound_alike(mesh.faces) and is_border_of(mesh.faces, result.border)
  }

  claim (fails :not_a_disk(_)) == not topology.count(mesh, Edges.of(mesh.faces)).is_disk()
  claim if fails :not_a_disk(counts) { counts == topology.count(mesh, Edges.of(mesh.faces)) }
  claim if fails :mixed_winding(one, other) { disagree(mesh.faces, one, other) }

  edges = Edges.of(mesh.faces)
  counts = topology.count(mesh, edges)
  if not counts.is_disk() { fail :not_a_disk(counts) }
  for (one, other) in edges.inner {
    if one.from == other.from { fail :mixed_winding(one.face(), other.face()) }
  }

  proof pairs_agree(mesh.faces, edges)
  proof open_sides_are_the_border(mesh.faces, edges)
  Disk { border: borders.trace(edges.open), edges }
}

// The inner edges that join two border vertices, as pairs of indexes into the border.
pub fn Disk.chords(self) -> List<(Int, Int)> {
  var place_of = Map<Int, Int>()
  for place, vertex in @border { place_of[vertex] = place }
  @edges.inner.filter_map(((side, _)) => (try place_of.get(side.from), try place_of.get(side.to)))
}

// These two faces run the same way along an edge, so one's front meets the other's back.
pub spec fn disagree(faces: [Face], one: Int, other: Int) -> Bool {
  0 <= one < faces.size and 0 <= other < faces.size and one != other and any k in 0..3 {
    runs_along(faces[other], faces[one][k], faces[one][(k + 1) % 3])
  }
}

// This rules out an edge with three faces too, since two of those would run the same way.
pub spec fn is_wound_alike(faces: [Face]) -> Bool {
  every one in 0..faces.size {
    every other in 0..faces.size { not disagree(faces, one, other) }
  }
}
