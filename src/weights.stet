// Chooses how much each neighbor counts in an inner vertex's average.
import math { pi }
import vectors { Vec3 }
import ./averages { Link }
import ./disk { Disk }
import ./knots { Knots }
import ./measures { corner_angle, edge_length }
import ./mesh { Face }
import ./seams

// A face with no area would get weights of 0 or infinity, and collapse in the map. So angles are
// kept this many radians away from 0 and from a half turn. Any positive weights give a map without
// folds.
const least_angle = 1e-5

// An edge inside a knot is between these multiples of the strongest pull on the knot. If it were
// weaker the knot would spread and drag its neighbors, and if stronger its faces would get no room.
const weakest_tie = 1e3
const strongest_tie = 1e5

// Floater's mean value weights, which follow the surface's shape and are positive at any angle. On
// a flat patch they balance at each vertex's own position, which is why a rectangle is just scaled.
// Raising a small weight to a share of a large one would upset that.
pub fn mean_value(positions: [Vec3<F64>], faces: [Face], disk: Disk) -> List<Link> {
  mended = seams.mend(positions, faces, disk.border)
  var tangents = List<F64>()
  for face in faces {
    for k in 0..3 {
      angle = corner_angle(mended.positions, face, k)
      tangents.push((angle.clamp(least_angle, pi - least_angle) / 2.0).tan())
    }
  }

  var links = List<Link>()
  for (one, other) in disk.edges.inner {
    (a, b) = (one.from, one.to)
    length = edge_length(mended.positions[a], mended.positions[b])
    b_in_a = (tangents[one.corner_at(a)] + tangents[other.corner_at(a)]) / length
    a_in_b = (tangents[one.corner_at(b)] + tangents[other.corner_at(b)]) / length
    links.push(Link { a, b, b_in_a, a_in_b })
  }

  tie_knots(edit links, mended.knots, positions)
  links
}

// Makes each knot act as one vertex. An edge inside it gets the same large weight at both ends, so
// those cancel in the sum of its vertices' averages, and what's left is the welded vertex's.
fn tie_knots(edit links: [Link], knots: Knots, positions: [Vec3<F64>]) {
  // A bundle is the edges that weld into one. `pulls` has the largest weight that leaves each knot.
  // The huge ones on each side of a half turn cancel, so none counts for more than a right angle's.
  var bundles = Map<(Int, Int), List<F64>>(), pulls = List.filled(positions.size, least_angle)
  for link in links {
    (a, b) = (knots.leader(link.a), knots.leader(link.b))
    if a == b or not (knots.has(link.a) or knots.has(link.b)) { continue }
    for (from, to, weight) in [(a, b, link.b_in_a), (b, a, link.a_in_b)] {
      bundles.get_or_insert((from, to), []).push(weight)
      pulls[from] = max(pulls[from], min(weight, square_weight(positions[a], positions[b])))
    }
  }

  // A bundle shares its weight evenly, so a vertex that only has slivers is drawn out too.
  shares =
    Map.of_pairs(bundles.map((ends, weights) => (ends, math.sum(weights) / F64(weights.size))))
  for edit link in links {
    (a, b) = (knots.leader(link.a), knots.leader(link.b))
    if a == b {
      tie = square_weight(positions[link.a], positions[link.b])
        .clamp(weakest_tie * pulls[a], strongest_tie * pulls[a])
      (link.b_in_a, link.a_in_b) = (tie, tie)
    } else if shares.get((a, b)) is some(b_in_a) and shares.get((b, a)) is some(a_in_b) {
      (link.b_in_a, link.a_in_b) = (b_in_a, a_in_b)
    }
  }
}

// The weight of an edge with a right angle on each side, which gives a seam its own width.
fn square_weight(a: Vec3<F64>, b: Vec3<F64>) -> F64 { 2.0 / edge_length(a, b) }
