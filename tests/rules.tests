// What has to be true of any map, worked out from the mesh and without the package's help.
import flatten { Corners, FlatMap, Mesh, Outline }
import math { tau }
import vectors { Vec2, Vec3, vec2 }

pub fn point(map: FlatMap, vertex: Int) -> Vec2<F64> {
  map.points()[vertex] else panic("vertex {vertex} has no flat point")
}

fn expect_unfolded(mesh: Mesh, map: FlatMap, outline: Outline) {
  var sides = Set<(Int, Int)>()
  for [a, b, c] in mesh.faces {
    sides.extend([(a, b), (b, c), (c, a)])
    (p, q, r) = (point(map, a), point(map, b), point(map, c))
    expect math.exact_dot([p.x, -q.x, q.x, -r.x, r.x, -p.x], [q.y, p.y, r.y, q.y, p.y, r.y]) > 0.0
  }

  rim = sides.filter(((a, b)) => not sides.has((b, a)))
  border = map.border()
  expect border.size == rim.size
  var turns = 0.0
  for i, vertex in border {
    next = border[(i + 1) % border.size]
    expect sides.has((vertex, next)) and not sides.has((next, vertex))
    (from, to) = (point(map, vertex) - vec2(0.5, 0.5), point(map, next) - vec2(0.5, 0.5))
    turns += from.cross(to).atan2(from.dot(to)).floor_mod(tau) / tau
    match outline {
      :circle => expect from.length().is_near(0.5, 1e-15)
      :square => expect from.max_abs_component() == 0.5 and (from.x == to.x or from.y == to.y)
    }
  }

  expect turns.is_near(1.0, 1e-9)
}

pub fn expect_sound_even(mesh: Mesh, map: FlatMap, outline: Outline) {
  expect_unfolded(mesh, map, outline)
  var rings = List.filled(mesh.vertices.size, List<Vec2<F64>>())
  for [a, b, c] in mesh.faces {
    for (from, to) in [(a, b), (b, c), (c, a)] {
      rings[from].push(point(map, to) - point(map, from))
    }
  }

  // Some positive weights balance a vertex just if it has neighbors on both sides of each one's
  // line.
  for vertex in map.border() { rings[vertex].clear() }
  for offsets in rings {
    for line in offsets {
      sides = offsets.map(offset => math.exact_dot([line.x, -line.y], [offset.y, offset.x]))
      expect sides.any(side => side > 0.0) and sides.any(side => side < 0.0)
    }
  }
}

// Returns the even map of a patch that has a plain one, once it's been checked against that.
pub fn even_beside_plain(mesh: Mesh, outline: Outline, corners: Corners? = none) -> FlatMap {
  plain = flatten.onto(mesh, outline, :plain, corners)
  even = flatten.onto(mesh, outline, :even, corners)
  expect_sound_even(mesh, even, outline)
  expect even.overall_stretch() <= plain.overall_stretch()
  expect even.overall_stretch() < plain.overall_stretch() or even.points() == plain.points()
  expect even.points().map(flat => flat is none) == plain.points().map(flat => flat is none)
  expect even.border() == plain.border()
  for vertex in plain.border() {
    flat = point(plain, vertex)
    if flat.map(x => x.round()) == flat { expect point(even, vertex) == flat }
  }

  expect point(even, even.border()[0]) == point(plain, plain.border()[0])
  expect enclosed_area(even) >= 0.95 * enclosed_area(plain)
  even
}

pub fn enclosed_area(map: FlatMap) -> F64 {
  points = map.border().map(vertex => point(map, vertex))
  math.sum_of_pairs(points, points[1..] + points[..1], (from, to) => from.cross(to) / 2.0)
}

// For a plain map.
pub fn expect_sound(mesh: Mesh, map: FlatMap, outline: Outline) {
  expect_unfolded(mesh, map, outline)
  expect_spaced_by_length(mesh, map, outline)
  for vertex, position in mesh.vertices {
    if map.points()[vertex] is none or map.border().has(vertex) { continue }
    ring = mesh.faces.filter_map(face => {
      corner = try face.find(vertex)
      (face[(corner + 1) % 3], face[(corner + 2) % 3])
    })

    offsets = ring.map(((neighbor, _)) => point(map, neighbor) - point(map, vertex))
    expect_some_average(offsets)

    // Mean value weights have no value where a neighbor is at the same position.
    if ring.any(((neighbor, _)) => mesh.vertices[neighbor] == position) { continue }
    weights = mean_value_weights(mesh, vertex, ring)
    var sum = vec2(0.0, 0.0), reach = 0.0
    for i, offset in offsets {
      sum += offset.scale(weights[i])
      reach += offset.length() * weights[i]
    }

    expect sum.length() <= 1e-10 * reach + 1e-15 * math.sum(weights)
  }
}

// The circle is one run of edges and the square is four, each of which is shared out by length.
fn expect_spaced_by_length(mesh: Mesh, map: FlatMap, outline: Outline) {
  border = map.border()
  lengths = List.filled_by(border.size, i => {
    (mesh.vertices[border[(i + 1) % border.size]] - mesh.vertices[border[i]]).length()
  })

  // A border with no length at all is spaced evenly.
  least = if lengths.all(length => length == 0.0) { 1.0 } else { 1e-6 * math.sum(lengths) }
  starts: List<Vec2<F64>> = match outline {
    :circle => [vec2(1.0, 0.5)]
    :square => [vec2(0.0, 0.0), vec2(1.0, 0.0), vec2(1.0, 1.0), vec2(0.0, 1.0)]
  }

  places = starts.map(start => {
    border.find_where(vertex => point(map, vertex) == start) else panic("nothing is at {start}")
  })

  expect places[0] == 0 and places.is_sorted()
  for run, first in places {
    end = places.get(run + 1) else border.size
    total = math.sum_of(lengths[first..end], length => max(length, least))
    for i in first..end {
      share = math.sum_of(lengths[first..i], length => max(length, least)) / total
      expected = match outline {
        :circle => vec2(1.0 + (tau * share).cos(), 1.0 + (tau * share).sin()).scale(0.5)
        :square => starts[run].mix(starts[(run + 1) % 4], share)
      }

      expect (point(map, border[i]) - expected).length() < 1e-14
    }
  }
}

// Whatever the formula, some weights from a millionth to 1 have to balance a vertex's neighbors.
// They do just if, across each neighbor's line, the pull one way is a millionth of the other's.
fn expect_some_average(offsets: [Vec2<F64>]) {
  rounding = 1e-15 * F64(offsets.size)
  for line in offsets {
    left = math.sum_of(offsets, offset => max(line.cross(offset), 0.0)) / line.length()
    right = math.sum_of(offsets, offset => max(-line.cross(offset), 0.0)) / line.length()
    expect min(left, right) >= 1e-6 * max(left, right) - rounding
  }
}

// `ring` has the other two corners of each face at the vertex. The weights are those of the first
// of each pair, with the limits that NOTES.md gives.
fn mean_value_weights(mesh: Mesh, vertex: Int, ring: [(Int, Int)]) -> List<F64> {
  center = mesh.vertices[vertex]
  weights = ring.map(((neighbor, _)) => {
    beside = ring.filter(((one, other)) => one == neighbor or other == neighbor)
    tangents = beside.map(((one, other)) => {
      half_angle_tangent(mesh.vertices[one] - center, mesh.vertices[other] - center)
    })

    math.sum(tangents) / (mesh.vertices[neighbor] - center).length()
  })

  largest = weights.max() else panic("an inner vertex has neighbors")
  weights.map(weight => max(weight, 1e-6 * largest))
}

fn half_angle_tangent(u: Vec3<F64>, v: Vec3<F64>) -> F64 {
  (one, other) = (u.normalize_or_zero(), v.normalize_or_zero())
  least = (1e-5 / 2.0).tan()
  ((one - other).length() / (one + other).length()).clamp(least, 1.0 / least)
}
