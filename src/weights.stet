// Chooses how much each neighbor counts in an inner vertex's average.
import math { pi }
import vectors { Vec3 }
import ./averages { Link }
import ./edges { Side }
import ./measures { corner_angle, edge_length }
import ./mesh { Face }

// A face with no area would get weights of 0 or infinity, and collapse in the map. So angles are
// kept this many radians away from 0 and from a half turn, and no weight is less than this share of
// the largest at its vertex. Any positive weights give a map without folds.
const least_angle = 1e-5
const least_share = 1e-6

// Floater's mean value weights, which follow the surface's shape and are positive at any angle.
pub fn mean_value(positions: [Vec3<F64>], faces: [Face], inner: [(Side, Side)]) -> List<Link> {
  var tangents = List<F64>()
  for face in faces {
    for k in 0..3 {
      angle = corner_angle(positions, face, k)
      tangents.push((angle.clamp(least_angle, pi - least_angle) / 2.0).tan())
    }
  }

  var links = List<Link>(), largest = List.filled(positions.size, 0.0)
  for (one, other) in inner {
    (a, b) = (one.from, one.to)
    length = edge_length(positions[a], positions[b])
    b_in_a = (tangents[one.corner_at(a)] + tangents[other.corner_at(a)]) / length
    a_in_b = (tangents[one.corner_at(b)] + tangents[other.corner_at(b)]) / length
    links.push(Link { a, b, b_in_a, a_in_b })
    largest[a] = max(largest[a], b_in_a)
    largest[b] = max(largest[b], a_in_b)
  }

  for edit link in links {
    link.b_in_a = max(link.b_in_a, least_share * largest[link.a])
    link.a_in_b = max(link.a_in_b, least_share * largest[link.b])
  }

  links
}
