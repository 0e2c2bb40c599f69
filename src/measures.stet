// Lengths, angles and areas, for positions that are local to a Frame.
import math
import vectors { Vec3 }
import ./mesh { Face }

// Vertices that coincide are taken to be this far apart.
pub const least_length = 1e-12

// For uses that divide by it.
pub fn edge_length(a: Vec3<F64>, b: Vec3<F64>) -> F64 { max((a - b).length(), least_length) }

// Unlike extra/space's angle_between, this gives 0 when an edge has no length.
pub fn corner_angle(positions: [Vec3<F64>], face: Face, corner: Int) -> F64 {
  u = positions[face[(corner + 1) % 3]] - positions[face[corner]]
  v = positions[face[(corner + 2) % 3]] - positions[face[corner]]
  (across, along) = (u.cross(v).length(), u.dot(v))

  // atan2 would give a half turn if `along` is -0, which depends on the way that the patch faces.
  if across == 0.0 and along == 0.0 { 0.0 } else { across.atan2(along) }
}

pub fn face_area(positions: [Vec3<F64>], face: Face) -> F64 {
  [a, b, c] = face
  (positions[b] - positions[a]).cross(positions[c] - positions[a]).length() / 2.0
}

// How wide a patch is, however long it is. For a rectangle, it's from half to all of its shorter
// side.
pub fn breadth(positions: [Vec3<F64>], faces: [Face], border: [Int]) -> F64 {
  area = math.sum_of(faces, face => face_area(positions, face))
  perimeter = math.sum_of_pairs(border, border[1..] + border[..1], (from, to) => {
    edge_length(positions[from], positions[to])
  })

  min(2.0 * area / perimeter, area.sqrt())
}
