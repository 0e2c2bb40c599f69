// What has to be true of any map, worked out from the mesh and without the package's help.
import flatten { Corners, FlatMap, Mesh, Outline }
import graph { UnionFind }
import math { tau }
import vectors { Vec2, Vec3, vec2 }
import ./answers { corners_of, point, square_corners }
import ./faces { all_sides, border_sides }

fn expect_unfolded(mesh: Mesh, map: FlatMap, outline: Outline) {
  for [a, b, c] in mesh.faces {
    (p, q, r) = (point(map, a), point(map, b), point(map, c))
    expect math.exact_dot([p.x, -q.x, q.x, -r.x, r.x, -p.x], [q.y, p.y, r.y, q.y, p.y, r.y]) > 0.0
  }

  rim = Set.of(border_sides(mesh.faces))
  border = map.border()
  expect border.size == rim.size
  var turns = 0.0
  for i, vertex in border {
    next = border[(i + 1) % border.size]
    expect rim.has((vertex, next))
    (from, to) = (point(map, vertex) - vec2(0.5, 0.5), point(map, next) - vec2(0.5, 0.5))
    turns += from.cross(to).atan2(from.dot(to)).floor_mod(tau) / tau
    match outline {
      :circle => expect from.length().is_near(0.5, 1e-15)
      :square => expect from.max_abs_component() == 0.5 and (from.x == to.x or from.y == to.y)
    }
  }

  expect turns.is_near(1.0, 1e-9)
}

// For a map of either kind: no folds, a border in order on the outline, and inner vertices that are
// positive averages.
pub fn expect_sound_map(mesh: Mesh, map: FlatMap, outline: Outline) {
  expect_unfolded(mesh, map, outline)
  var rings = List.filled(mesh.vertices.size, List<Vec2<F64>>())
  for (from, to) in all_sides(mesh.faces) { rings[from].push(point(map, to) - point(map, from)) }

  // Some positive weights balance a vertex just if it has neighbors on both sides of each one's
  // line.
  for vertex in map.border() { rings[vertex].clear() }
  for offsets in rings {
    for line in offsets {
      sides = offsets.map(offset => math.exact_dot([line.x, -line.y], [offset.y, offset.x]))
      expect sides.any(side => side > 0.0) and sides.any(side => side < 0.0)
    }
  }
}

// Returns the even map with these corners, once it's been checked. The plain one may be folded.
pub fn even_with_corners(mesh: Mesh, named: Corners) -> FlatMap {
  map = flatten.onto(mesh, :square, :even, named)
  expect_sound_map(mesh, map, :square)
  expect corners_of(map) == named
  map
}

// Returns the even map of a patch that has a plain one, once it's been checked against that.
pub fn even_beside_plain(mesh: Mesh, outline: Outline, corners: Corners? = none) -> FlatMap {
  plain = flatten.onto(mesh, outline, :plain, corners)
  even = flatten.onto(mesh, outline, :even, corners)
  expect_sound_map(mesh, even, outline)
  expect even.overall_stretch() <= plain.overall_stretch()
  expect even.overall_stretch() < plain.overall_stretch() or even.points() == plain.points()
  expect even.points().map(flat => flat is none) == plain.points().map(flat => flat is none)
  expect even.border() == plain.border()
  if outline is :square { expect corners_of(even) == corners_of(plain) }
  expect point(even, even.border()[0]) == point(plain, plain.border()[0])
  expect enclosed_area(even) >= 0.95 * enclosed_area(plain)
  even
}

pub fn enclosed_area(map: FlatMap) -> F64 {
  points = map.border().map(vertex => point(map, vertex))
  math.sum_of_pairs(points, points[1..] + points[..1], (from, to) => from.cross(to) / 2.0)
}

// For the plain map of a patch whose seams, if it has any, have no width. It also checks the
// border's spacing and the mean value weights.
pub fn expect_sound_plain(mesh: Mesh, map: FlatMap, outline: Outline) {
  expect_sound_map(mesh, map, outline)
  expect_spaced_by_length(mesh, map, outline)
  piles = lowest_in_pile(mesh)
  on_border = Set.of(map.border().map(vertex => piles[vertex]))
  corners = mesh.faces.flat_map(([a, b, c]) => [(a, b, c), (b, c, a), (c, a, b)])
  for pile, ring in corners.group_by(corner => piles[corner.0]) {
    if on_border.has(pile) { continue }
    var sum = vec2(0.0, 0.0), reach = 0.0, total = 0.0

    // A pile balances as one vertex. Its edges to another pile share their weights evenly.
    for neighbor, edges in ring.group_by(corner => piles[corner.1]) {
      if neighbor == pile { continue }
      weight = mean_value_weight(mesh, ring, vertex => piles[vertex] == neighbor) / F64(edges.size)
      for (from, to, _) in edges {
        offset = point(map, to) - point(map, from)
        sum += offset.scale(weight)
        reach += offset.length() * weight
        total += weight
      }
    }

    expect sum.length() <= 1e-10 * reach + 1e-15 * total
  }
}

// For each vertex, the lowest that it's joined to by edges of no length.
fn lowest_in_pile(mesh: Mesh) -> List<Size> {
  var piles = UnionFind.new()
  for (from, to) in all_sides(mesh.faces) {
    if mesh.vertices[from] == mesh.vertices[to] { _ = piles.union(from, to) }
  }

  piles.labels(mesh.vertices.size)
}

// The circle is one run of edges and the square is four, each of which is shared out by length.
fn expect_spaced_by_length(mesh: Mesh, map: FlatMap, outline: Outline) {
  border = map.border()
  lengths = List.filled_by(border.size, i => {
    (mesh.vertices[border[(i + 1) % border.size]] - mesh.vertices[border[i]]).length()
  })

  // A border with no length at all is spaced evenly.
  least = if lengths.all(length => length == 0.0) { 1.0 } else { 1e-6 * math.sum(lengths) }
  places: List<Int> = match outline {
    :circle => [0]
    :square => corners_of(map).filter_map(vertex => border.find(vertex))
  }

  expect places[0] == 0 and places.is_sorted()
  if outline is :circle { expect point(map, border[0]) == vec2(1.0, 0.5) }
  for run, first in places {
    end = places.get(run + 1) else border.size
    total = math.sum_of(lengths[first..end], length => max(length, least))
    for i in first..end {
      share = math.sum_of(lengths[first..i], length => max(length, least)) / total
      expected = match outline {
        :circle => vec2(1.0 + (tau * share).cos(), 1.0 + (tau * share).sin()).scale(0.5)
        :square => square_corners[run].mix(square_corners[(run + 1) % 4], share)
      }

      expect (point(map, border[i]) - expected).length() < 1e-14
    }
  }
}

// `ring` has each face at a pile, starting from its corner there. This adds up the weights of the
// edges to a neighbor, with the limit on angles that NOTES.md gives.
fn mean_value_weight(mesh: Mesh, ring: [(Int, Int, Int)], is_neighbor: fn(Int) -> Bool) -> F64 {
  var weight = 0.0
  for (center, one, other) in ring {
    (u, v) =
      (mesh.vertices[one] - mesh.vertices[center], mesh.vertices[other] - mesh.vertices[center])
    if is_neighbor(one) { weight += half_angle_tangent(u, v) / u.length() }
    if is_neighbor(other) { weight += half_angle_tangent(u, v) / v.length() }
  }

  weight
}

fn half_angle_tangent(u: Vec3<F64>, v: Vec3<F64>) -> F64 {
  least = (1e-5 / 2.0).tan()
  one = u.normalize() else return least
  other = v.normalize() else return least
  ((one - other).length() / (one + other).length()).clamp(least, 1.0 / least)
}
