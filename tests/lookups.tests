// What a single lookup finds: which spot, and how far off it may look. Tests that go there and back
// are in round_trips.tests.
import flatten { FlatMap, Kind, Mesh, Outline, Spot }
import random
import vectors { Vec2, Vec3, vec2, vec3 }
import extra/space/shapes
import ./answers { point }
import ./patches {
  Patch, distance_to_edge, flat_at, flat_rounding, position_at, rounding, some_weights,
  surveyed_hill,
}
import ./samples { crumpled, mesh_of, revolved, sheet }

// 4 by 2, and standing upright at y = 10.
fn wall() -> Mesh { sheet(2, 2, (x, y) => vec3(4.0 * x, 10.0, 2.0 * y)) }

test "a spot has both of its addresses, and its place in a face" {
  map = flatten.onto(wall(), :square)
  found = each(map.to_surface(vec2(0.375, 0.125)), map.to_flat(vec3(1.5, 10.0, 0.25)))
  spot = found else panic("the spot is on the wall")
  expect spot.face == 0 and (spot.weights[0] - 0.25).abs() + (spot.weights[1] - 0.5).abs() < 1e-15
  expect (spot.flat - vec2(0.375, 0.125)).length() < 1e-15
  expect (spot.position - vec3(1.5, 10.0, 0.25)).length() < 1e-14
}

test "a flat point off the map is only found within the margin" {
  map = flatten.onto(wall(), :square)
  expect map.to_surface(vec2(1.001, 0.5)) is none
  expect map.to_surface(vec2(1.25, 0.5), within: 0.24) is none
  expect map.to_surface(vec2(1.25, 0.5), within: 0.25)?.position == vec3(4.0, 10.0, 1.0)
}

test "a position off the surface goes to the nearest spot, within a distance in the mesh's units" {
  map = flatten.onto(wall(), :square)
  expect map.to_flat(vec3(4.0, 13.0, 1.0))?.flat == vec2(1.0, 0.5)
  expect map.to_flat(vec3(4.0, 13.0, 1.0), within: 3.0)?.flat == vec2(1.0, 0.5)
  expect map.to_flat(vec3(4.0, 13.0, 1.0), within: 2.9) is none
}

test "a point that isn't finite is nowhere" {
  map = flatten.onto(wall(), :square)
  bad = each(F64.nan(), F64.infinity())
  expect map.to_surface(vec2(bad, 0.5), within: F64.infinity()) is none
  expect map.to_flat(vec3(1.0, bad, 1.0)) is none
}

test "a point that's so far away that its squared distance overflows still finds a spot" {
  map = flatten.onto(wall(), :square)
  expect map.to_surface(vec2(1e300, 0.5), within: F64.infinity()) is not none
  expect map.to_surface(vec2(1e300, 0.5), within: 1e299) is none
  expect map.to_flat(vec3(1e300, 1e300, 0.0)) is not none
  expect map.to_flat(vec3(1e300, 1e300, 0.0), within: 1e299) is none
}

test "a position that's more patch widths away than a float can count is infinitely far" {
  map = flatten.onto(sheet(2, 2, (x, y) => vec3(x, y, 0.0).scale(1e-300)), :square)
  expect map.to_flat(vec3(1e300, 1e300, 0.0)) is none
}

test "a position that's only ten patch widths away is found, even if its distance overflows" {
  map = flatten.onto(sheet(2, 2, (x, y) => vec3(1e308 + 2e307 * x, 2e307 * y, 0.0)), :square)
  expect map.to_flat(vec3(-1e308, 0.0, 0.0))?.flat == vec2(0.0, 0.0)
}

test "each vertex is found from both sides, even deep in a sock" {
  mesh = revolved(12, 30, ring => (1.0, ring / 2.0))
  map = flatten.onto(mesh, each(Outline.all))
  for vertex, position in mesh.vertices {
    expect map.to_flat(position, within: 0.0) is some(spot)
      and (spot.flat - point(map, vertex)).length() < 1e-15
    expect map.to_surface(point(map, vertex)) is some(back)
      and (back.position - position).length() < 1e-8
  }
}

test "no face has a point that's nearer than the one found" (
  seed: u16,
  steps: u8,
  x: i8,
  y: i8,
  z: i8,
) {
  mesh = crumpled(seed, steps % 30)
  position = vec3(F64(x), F64(y), F64(z)).scale(0.02)
  spot = flatten.onto(mesh, :circle).to_flat(position) else panic("there's no limit")
  distances = mesh.faces.map(([a, b, c]) => {
    nearest = shapes.closest_point_on_triangle(
      position,
      mesh.vertices[a],
      mesh.vertices[b],
      mesh.vertices[c],
    )
    (nearest - position).length()
  })

  expect distances.min() is some(least)
    and (spot.position - position).length().is_near(least, 1e-12)
}

test "a face with no area on the surface can still be looked up" {
  corners = [vec3(0.0, 0.0, 0.0), vec3(1.0, 0.0, 0.0), vec3(0.0, 1.0, 0.0), vec3(0.0, 3.0, 0.0)]
  map = flatten.onto(mesh_of(corners, [[0, 1, 2], [0, 2, 3]]), :circle)
  spot = map.to_flat(vec3(1.0, 2.0, 0.0)) else panic("there's no limit")
  expect spot.face == 1 and (spot.position - vec3(0.0, 2.0, 0.0)).length() < 1e-15
  expect map.to_surface(spot.flat) is some(home)
    and (home.position - spot.position).length() < 1e-14
}

test "a lookup is the same in any units" (left: i8, x: i8, y: i8, z: i8, within: u8) {
  // In the largest of these, an i8 reaches nearly to the end of the floats.
  unit = 1.5.ldexp(each(-1000, -500, 500, 1016))
  found = [1.5, unit].map(size => {
    mesh = sheet(2, 2, (s, t) => vec3(F64(left) + 8.0 * s, 8.0 * t, 4.0 * s * t).scale(size))
    map = flatten.onto(mesh, :square)
    position = vec3(F64(x), F64(y), F64(z)).scale(size)
    (map.to_flat(position)?.flat, map.to_flat(position, within: F64(within / 2) * size)?.flat)
  })

  expect found[0].0 is not none and found[1] == found[0]
}

fn expect_agreement(mesh: Mesh, map: FlatMap, spot: Spot) {
  expect map.triangle(spot.face)[..] == mesh.faces[spot.face].map(vertex => point(map, vertex))
  expect spot.weights.all(weight => 0.0 <= weight <= 1.0)
  expect (spot.weights[0] + spot.weights[1] + spot.weights[2]).is_near(1.0, 1e-15)
  expect (spot.flat - flat_at(map, spot.face, spot.weights)).length() <= flat_rounding
  expect (spot.position - position_at(mesh, spot.face, spot.weights)).length() <= rounding(mesh)
}

test "a point in any face finds a spot whose face, weights and addresses agree" (patch: Patch) {
  mesh = patch.mesh()
  map = flatten.onto(mesh, patch.outline, each(Kind.all))
  var rng = random.new(patch.seed)
  for face in 0..mesh.faces.size {
    weights = some_weights(edit rng)
    (flat, position) = (flat_at(map, face, weights), position_at(mesh, face, weights))
    from_flat = map.to_surface(flat) else panic("the point is on the map")
    expect_agreement(mesh, map, from_flat)
    expect (from_flat.flat - flat).length() <= flat_rounding

    from_surface = map.to_flat(position) else panic("there's no limit")
    expect_agreement(mesh, map, from_surface)
    expect (from_surface.position - position).length() <= rounding(mesh)
  }
}

// How far a flat point is from the nearest face, which is 0 on the map.
fn distance_to_map(map: FlatMap, flat: Vec2<F64>) -> F64 {
  border = map.border().map(vertex => point(map, vertex))
  var is_inside = true, least = F64.infinity()
  for i, from in border {
    to = border[(i + 1) % border.size]
    if (to - from).cross(flat - from) < 0.0 { is_inside = false }
    least = min(least, distance_to_edge(flat, from, to))
  }

  if is_inside { 0.0 } else { least }
}

test "a flat point finds the nearest spot just if that's within the margin" (
  patch: Patch,
  x: i8,
  y: i8,
) {
  mesh = patch.mesh()
  map = flatten.onto(mesh, patch.outline, each(Kind.all))
  flat = vec2(0.5 + F64(x) / 100.0, 0.5 + F64(y) / 100.0)
  distance = distance_to_map(map, flat)
  spot = map.to_surface(flat, within: distance) else panic("the point is within the margin")
  expect_agreement(mesh, map, spot)
  expect (spot.flat - flat).length().is_near(distance, flat_rounding)
  if distance > 1e-11 {
    expect map.to_surface(flat, within: distance - 1e-11) is none
  }
}

test "a position that's off the surface finds the nearest spot just if that's within the margin" (
  patch: Patch,
  x: i8,
  y: i8,
  z: i8,
) {
  mesh = patch.mesh()
  map = flatten.onto(mesh, patch.outline, each(Kind.all))
  position = mesh.vertices[0] + vec3(F64(x), F64(y), F64(z)).scale(0.02 * patch.place.unit)
  spot = map.to_flat(position) else panic("there's no limit")
  expect_agreement(mesh, map, spot)

  // The search is done around the position, and at unit size.
  around = mesh.vertices.map(vertex => (vertex - position).scale(1.0 / patch.place.unit))
  distances = mesh.faces.map(([a, b, c]) => {
    shapes.closest_point_on_triangle(Vec3.zero(), around[a], around[b], around[c]).length()
  })

  distance = patch.place.unit * (distances.min() else panic("there are faces"))
  allowed = rounding(mesh) + 1e-10 * patch.place.unit
  expect (spot.position - position).length().is_near(distance, allowed)
  expect map.to_flat(position, within: distance) == spot
  if distance > allowed {
    expect map.to_flat(position, within: distance - allowed) is none
  }
}

test "to_flat allows no more than the rounding of the patch's own coordinates" {
  hill = flatten.onto(surveyed_hill(), :square)
  expect hill.to_flat(vec3(500_000.0, 5_000_000.0, 300.0 + 3e-9), within: 0.0) is none

  // All of this wall has the same x, so that's never rounded, however large it is.
  wall = flatten.onto(sheet(2, 2, (x, y) => vec3(1e300, x, y)), :square)
  expect wall.to_flat(vec3(1e300, 1.0, 0.5), within: 0.0) is not none
  expect wall.to_flat(vec3(1e300, 1.0 + 1e-11, 0.5), within: 0.0) is none
}

test "where the steps between floats differ over a patch, to_flat allows the widest of them" {
  sign = each(1.0, -1.0)
  map = flatten.onto(sheet(2, 2, (x, y) => vec3(sign * (1.0.ldexp(30) - 0.5 + x), y, 0.0)), :square)
  (edge, step) = (sign * (1.0.ldexp(30) + 0.5), sign * 1.0.ldexp(-22))
  expect map.to_flat(vec3(edge + step, 0.5, 0.0), within: 0.0) is not none
  expect map.to_flat(vec3(edge + 2.0 * step, 0.5, 0.0), within: 0.0) is none
}
