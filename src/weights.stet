// Chooses how much each neighbor counts in an inner vertex's average.
import math { pi }
import vectors { Vec3 }
import ./averages { Link }
import ./disk { Disk }
import ./measures { corner_angle, edge_length }
import ./mesh { Face }
import ./seams/mending { mend }
import ./seams/ties { tie_knots }

// A face with no area would get weights of 0 or infinity, and collapse in the map. So angles are
// kept this many radians away from 0 and from a half turn. Any positive weights give a map without
// folds.
const least_angle = 1e-5

// Floater's mean value weights, which follow the surface's shape and are positive at any angle. On
// a flat patch they balance at each vertex's own position, which is why a rectangle is just scaled.
// Raising a small weight to a share of a large one would upset that.
pub fn mean_value(positions: [Vec3<F64>], faces: [Face], disk: Disk) -> List<Link> {
  mended = mend(positions, faces, disk.border)
  var tangents = List<F64>()
  for face in faces {
    for k in 0..3 {
      angle = corner_angle(mended.positions, face, k)
      tangents.push((angle.clamp(least_angle, pi - least_angle) / 2.0).tan())
    }
  }

  var links = List<Link>()
  for (one, other) in disk.edges.inner {
    (a, b) = (one.from, one.to)
    length = edge_length(mended.positions[a], mended.positions[b])
    b_in_a = (tangents[one.corner_at(a)] + tangents[other.corner_at(a)]) / length
    a_in_b = (tangents[one.corner_at(b)] + tangents[other.corner_at(b)]) / length
    links.push(Link { a, b, b_in_a, a_in_b })
  }

  tie_knots(edit links, mended.knots, positions)
  links
}
