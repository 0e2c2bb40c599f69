// Works out the shape that a patch would have without the flaws that its seams leave. Only the
// weights see it. The caller's mesh is never changed.
import math { tau }
import vectors { Vec3 }
import ./knots { Hair, Knots, sliver_ratio }
import ../measures { breadth }
import ../mesh { Face, at_corners }

// The vertices of each knot have the same position.
pub data Mended { knots: Knots, positions: List<Vec3<F64>> }

pub fn mend(positions: [Vec3<F64>], faces: [Face], border: [Int]) -> Mended {
  size = breadth(positions, faces, border)
  knots = knots_to_weld(positions, faces, border, size)

  // Only the leaders are unflipped, so welding comes last, and brings the rest of each knot along.
  welded_faces = faces.map(face => at_corners(face, vertex => knots.leader(vertex)))
  var unflipped = copy positions
  unflip(edit unflipped, welded_faces, Hair.rounding.length(size))
  Mended { positions: knots.weld(unflipped), knots }
}

// Welding moves vertices, which could flip a face beside them. So seams that have room for their
// faces are left open, unless rounding has tangled one.
fn knots_to_weld(positions: [Vec3<F64>], faces: [Face], border: [Int], size: F64) -> Knots {
  rounded = Knots.find(positions, faces, Hair.rounding.length(size))
  members = rounded.members()
  if members.is_empty() { return rounded }
  cramped = Knots.find(positions, faces, Hair.cramped.length(size))
  if lie_flat(members, cramped, positions, faces, border) { cramped } else { rounded }
}

// Whether the angles make a full turn around each of these vertices that's inside the patch, once
// the knots are welded. They don't if a face there is flipped or tilted.
fn lie_flat(
  vertices: [Int],
  knots: Knots,
  positions: [Vec3<F64>],
  faces: [Face],
  border: [Int],
) -> Bool {
  angles = knots.angles(knots.weld(positions), faces)
  on_border = Set.of(border.map(vertex => knots.leader(vertex)))
  vertices
    .map(vertex => knots.leader(vertex))
    .all(leader => on_border.has(leader) or angles[leader].is_near(tau, 1e-6))
}

// Rounding can push a vertex through an edge that it should lie on, as at a T-junction. The flipped
// sliver's angles would then count the wrong way, so this mirrors the vertex back.
fn unflip(edit positions: [Vec3<F64>], faces: [Face], hair_length: F64) {
  var fronts = List.filled(positions.size, Vec3<F64>.zero())
  for [a, b, c] in faces {
    front = (positions[b] - positions[a]).cross(positions[c] - positions[a])
    for vertex in [a, b, c] { fronts[vertex] += front }
  }

  for [a, b, c] in faces {
    for (vertex, from, to) in [(a, b, c), (b, c, a), (c, a, b)] {
      (u, v) = (positions[from] - positions[vertex], positions[to] - positions[vertex])
      if u.dot(v) >= 0.0 or u.cross(v).dot(fronts[vertex]) >= 0.0 { continue }
      edge = v - u
      to_edge = u - edge.scale(u.dot(edge) / edge.dot(edge))
      if to_edge.length() <= min(hair_length, edge.length() / sliver_ratio) {
        positions[vertex] += to_edge.scale(2.0)
      }
    }
  }
}
