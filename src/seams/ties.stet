// Adjusts a plain map's weights, so that each knot acts as one vertex and its faces still get room.
import math
import vectors { Vec3 }
import ../averages { Link }
import ../measures { edge_length }
import ./knots { Knots }

// An edge inside a knot is between these multiples of the strongest pull on the knot. If it were
// weaker the knot would spread and drag its neighbors, and if stronger its faces would get no room.
const weakest_tie = 1e3
const strongest_tie = 1e5

// A knot's ties have to be positive, even if no inner edge leaves it. This is about the least
// weight that an edge can have.
const least_pull = 1e-5

// A bundle is the edges that weld into one, because they join the same two leaders. This has their
// weights in the first leader's average, for each bundle that touches a knot, in both directions.
type Bundles = Map<(Int, Int), List<F64>>

// `unmended` has the positions from before welding, since a tie depends on its seam's real width.
pub fn tie_knots(edit links: [Link], knots: Knots, unmended: [Vec3<F64>]) {
  bundles = gather_bundles(links, knots)
  pulls = strongest_pulls(bundles, unmended)
  shared = shared_weights(bundles)
  for edit link in links {
    (a, b) = (knots.leader(link.a), knots.leader(link.b))
    if a == b {
      tie = tie_weight(unmended[link.a], unmended[link.b], pulls[a])
      (link.b_in_a, link.a_in_b) = (tie, tie)
    } else if shared.get((a, b)) is some(b_in_a) and shared.get((b, a)) is some(a_in_b) {
      (link.b_in_a, link.a_in_b) = (b_in_a, a_in_b)
    }
  }
}

fn gather_bundles(links: [Link], knots: Knots) -> Bundles {
  var bundles = Bundles()
  for link in links {
    (a, b) = (knots.leader(link.a), knots.leader(link.b))
    if a == b or not (knots.has(link.a) or knots.has(link.b)) { continue }
    bundles.get_or_insert((a, b), []).push(link.b_in_a)
    bundles.get_or_insert((b, a), []).push(link.a_in_b)
  }

  bundles
}

// For each leader, the largest weight on an edge that leaves its knot. The huge ones on each side
// of a half turn cancel, so none counts for more than a right angle's.
fn strongest_pulls(bundles: Bundles, unmended: [Vec3<F64>]) -> List<F64> {
  var pulls = List.filled(unmended.size, least_pull)
  for (from, to), weights in bundles {
    limit = square_weight(unmended[from], unmended[to])
    for weight in weights { pulls[from] = max(pulls[from], min(weight, limit)) }
  }

  pulls
}

// A bundle's edges share its weight evenly, so a vertex that only has slivers is drawn out too.
fn shared_weights(bundles: Bundles) -> Map<(Int, Int), F64> {
  Map.of_pairs(bundles.map((ends, weights) => (ends, math.sum(weights) / F64(weights.size))))
}

// An edge inside a knot gets the same large weight at both ends, so those cancel in the sum of the
// knot's averages, and what's left is the welded vertex's.
fn tie_weight(a: Vec3<F64>, b: Vec3<F64>, pull: F64) -> F64 {
  square_weight(a, b).clamp(weakest_tie * pull, strongest_tie * pull)
}

// The weight of an edge with a right angle on each side, which gives a seam its own width.
fn square_weight(a: Vec3<F64>, b: Vec3<F64>) -> F64 { 2.0 / edge_length(a, b) }
