// Lengths, angles and areas, for positions that are local to a Frame.
import vectors { Vec3 }
import ./mesh { Face }

// For uses that divide by it. Vertices that coincide are taken to be very slightly apart.
pub fn edge_length(a: Vec3<F64>, b: Vec3<F64>) -> F64 { max((a - b).length(), 1e-12) }

// Unlike extra/space's angle_between, this gives 0 when an edge has no length.
pub fn corner_angle(positions: [Vec3<F64>], face: Face, corner: Int) -> F64 {
  u = positions[face[(corner + 1) % 3]] - positions[face[corner]]
  v = positions[face[(corner + 2) % 3]] - positions[face[corner]]
  (across, along) = (u.cross(v).length(), u.dot(v))

  // atan2 would give a half turn if `along` is -0, which depends on the way that the patch faces.
  if across == 0.0 and along == 0.0 { 0.0 } else { across.atan2(along) }
}

pub fn face_area(positions: [Vec3<F64>], face: Face) -> F64 {
  [a, b, c] = face
  (positions[b] - positions[a]).cross(positions[c] - positions[a]).length() / 2.0
}
