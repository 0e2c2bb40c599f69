// Checks lookups on patches of many shapes, sizes and places.
import flatten { FlatMap, Kind, Mesh, Outline, Spot }
import random
import vectors { Vec2, Vec3, vec2, vec3 }
import extra/space/shapes
import ./answers { point }
import ./faces { sides }
import ./samples { crumpled_for, mesh_of, piled_up, revolved, sheet }

type Shape = hill | crumple | pile | sock

table Place | unit: F64 | x: F64    | y: F64      | z: F64 {
  origin    | 1.0       | 0.0       | 0.0         | 0.0
  nearby    | 0.3       | -7.1      | 0.1         | 2.9
  survey    | 1.0       | 500_000.0 | 5_000_000.0 | 300.0
  remote    | 1.0       | -1e12     | 3.0         | 1e9
  tiny      | 1e-100    | 0.0       | -1e-95      | 0.0
  huge      | 1e100     | 1e107     | 0.0         | -1e100
}

data Patch { shape: Shape, place: Place, outline: Outline, seed: u16 }

fn Patch.mesh(self) -> Mesh {
  var rng = random.new(@seed), picks = [u8(0); 25]
  for edit pick in picks { pick = u8(rng.below(18)) }
  length = 30.0 * rng.float()
  mesh = match @shape {
    :hill => sheet(6, 6, (x, y) => vec3(x, y, 0.3 * (3.0 * x + length).sin() * (2.0 * y).cos()))
    :crumple => crumpled_for(@outline, @seed, rng.below(30))
    :pile => piled_up(picks)
    :sock => revolved(6, 30, ring => (1.0, length * ring / 40.0))
  }

  offset = vec3(@place.x, @place.y, @place.z)
  mesh_of(mesh.vertices.map(vertex => offset + vertex.scale(@place.unit)), mesh.faces)
}

// The errors that NOTES.md allows in a flat point, and in a position.
const flat_rounding = 1e-15

fn rounding(mesh: Mesh) -> F64 {
  2e-15 * (mesh.vertices.map(vertex => vertex.max_abs_component()).max() else 0.0)
}

// Often on an edge or at a corner, where a lookup has a choice of faces.
fn some_weights(edit rng: random.Rng) -> [F64; 3] {
  s = [0.0, rng.float(), rng.float()][rng.below(3)]
  t = [0.0, rng.float(), rng.float()][rng.below(3)]
  var weights = [(1.0 - s) * (1.0 - t), s * (1.0 - t), t]
  rng.shuffle(edit weights)
  weights
}

fn flat_at(map: FlatMap, face: Int, weights: [F64; 3]) -> Vec2<F64> {
  [a, b, c] = map.triangle(face)
  a + ((b - a).scale(weights[1]) + (c - a).scale(weights[2]))
}

fn position_at(mesh: Mesh, face: Int, weights: [F64; 3]) -> Vec3<F64> {
  [a, b, c] = mesh.faces[face].map(vertex => mesh.vertices[vertex]) else panic("not a triangle")
  a + ((b - a).scale(weights[1]) + (c - a).scale(weights[2]))
}

fn expect_agreement(mesh: Mesh, map: FlatMap, spot: Spot) {
  expect map.triangle(spot.face)[..] == mesh.faces[spot.face].map(vertex => point(map, vertex))
  expect spot.weights.all(weight => 0.0 <= weight <= 1.0)
  expect (spot.weights[0] + spot.weights[1] + spot.weights[2]).is_near(1.0, 1e-15)
  expect (spot.flat - flat_at(map, spot.face, spot.weights)).length() <= flat_rounding
  expect (spot.position - position_at(mesh, spot.face, spot.weights)).length() <= rounding(mesh)
}

test "a point in any face finds a spot whose face, weights and addresses agree" (patch: Patch) {
  mesh = patch.mesh()
  map = flatten.onto(mesh, patch.outline, each(Kind.all))
  var rng = random.new(patch.seed)
  for face in 0..mesh.faces.size {
    weights = some_weights(edit rng)
    (flat, position) = (flat_at(map, face, weights), position_at(mesh, face, weights))
    from_flat = map.to_surface(flat) else panic("the point is on the map")
    expect_agreement(mesh, map, from_flat)
    expect (from_flat.flat - flat).length() <= flat_rounding

    from_surface = map.to_flat(position) else panic("there's no limit")
    expect_agreement(mesh, map, from_surface)
    expect (from_surface.position - position).length() <= rounding(mesh)
  }
}

// How far a flat point is from the nearest face, which is 0 on the map.
fn distance_to_map(map: FlatMap, flat: Vec2<F64>) -> F64 {
  border = map.border().map(vertex => point(map, vertex))
  var is_inside = true, least = F64.infinity()
  for i, from in border {
    to = border[(i + 1) % border.size]
    if (to - from).cross(flat - from) < 0.0 { is_inside = false }
    least = min(least, distance_to_edge(flat, from, to))
  }

  if is_inside { 0.0 } else { least }
}

fn distance_to_edge(flat: Vec2<F64>, from: Vec2<F64>, to: Vec2<F64>) -> F64 {
  along = (flat - from).dot(to - from) / (to - from).length_squared()
  (flat - from - (to - from).scale(along.clamp(0.0, 1.0))).length()
}

test "so does any flat point, just if it's within the margin" (patch: Patch, x: i8, y: i8) {
  mesh = patch.mesh()
  map = flatten.onto(mesh, patch.outline, each(Kind.all))
  flat = vec2(0.5 + F64(x) / 100.0, 0.5 + F64(y) / 100.0)
  distance = distance_to_map(map, flat)
  spot = map.to_surface(flat, within: distance) else panic("the point is within the margin")
  expect_agreement(mesh, map, spot)
  expect (spot.flat - flat).length().is_near(distance, flat_rounding)
  if distance > 1e-11 {
    expect map.to_surface(flat, within: distance - 1e-11) is none
  }
}

test "so does a position that's off the surface" (patch: Patch, x: i8, y: i8, z: i8) {
  mesh = patch.mesh()
  map = flatten.onto(mesh, patch.outline, each(Kind.all))
  position = mesh.vertices[0] + vec3(F64(x), F64(y), F64(z)).scale(0.02 * patch.place.unit)
  spot = map.to_flat(position) else panic("there's no limit")
  expect_agreement(mesh, map, spot)

  // The search is done around the position, and at unit size.
  around = mesh.vertices.map(vertex => (vertex - position).scale(1.0 / patch.place.unit))
  distances = mesh.faces.map(([a, b, c]) => {
    shapes.closest_point_on_triangle(Vec3.zero(), around[a], around[b], around[c]).length()
  })

  distance = patch.place.unit * (distances.min() else panic("there are faces"))
  allowed = rounding(mesh) + 1e-10 * patch.place.unit
  expect (spot.position - position).length().is_near(distance, allowed)
  expect map.to_flat(position, within: distance) == spot
  if distance > allowed {
    expect map.to_flat(position, within: distance - allowed) is none
  }
}

// Takes a flat point to the surface and back.
fn expect_flat_comes_home(mesh: Mesh, map: FlatMap, flat: Vec2<F64>) {
  spot = map.to_surface(flat) else panic("{flat} is on the map")
  home = map.to_flat(spot.position, within: 0.0) else panic("{spot.position} is on the surface")
  expect (home.position - spot.position).length() <= rounding(mesh)

  // Another face may have the same position, and so may other points of a face with no area.
  least = map.stretches()[spot.face].least * map.scale()
  if home.face == spot.face and least > 0.0 {
    expect (home.flat - flat).length() <= flat_rounding + rounding(mesh) / least
  }
}

test "a flat point comes home, with no margin, wherever the patch is" (patch: Patch) {
  mesh = patch.mesh()
  map = flatten.onto(mesh, patch.outline, each(Kind.all))
  var rng = random.new(patch.seed)
  for face in 0..mesh.faces.size {
    expect_flat_comes_home(mesh, map, flat_at(map, face, some_weights(edit rng)))
  }
}

test "on a hill, which never touches itself, it does so whichever face it comes to" (patch: Patch) {
  mesh = Patch { ..patch, shape: :hill }.mesh()
  map = flatten.onto(mesh, patch.outline, each(Kind.all))
  least = map.stretches().map(stretch => stretch.least).min() else panic("there are faces")
  var rng = random.new(patch.seed)
  for face in 0..mesh.faces.size {
    flat = flat_at(map, face, some_weights(edit rng))
    spot = map.to_surface(flat) else panic("{flat} is on the map")
    expect map.to_flat(spot.position, within: 0.0) is some(home)
      and (home.flat - flat).length() <= flat_rounding + rounding(mesh) / (least * map.scale())
  }
}

fn surveyed_hill() -> Mesh {
  sheet(8, 8, (x, y) => vec3(500_000.0 + x, 5_000_000.0 + y, 300.0 + x * x - y * y))
}

test "on a small hill in survey coordinates, that's to within a billionth of the map" {
  map = flatten.onto(surveyed_hill(), :square)
  var rng = random.new(1)
  for _ in 0..500 {
    flat = vec2(rng.float(), rng.float())
    spot = map.to_surface(flat) else panic("the map fills the square")
    expect map.to_flat(spot.position, within: 0.0) is some(home)
      and (home.flat - flat).length() < 1e-9
  }
}

test "the allowance for that is no more than the rounding of the patch's own coordinates" {
  hill = flatten.onto(surveyed_hill(), :square)
  expect hill.to_flat(vec3(500_000.0, 5_000_000.0, 300.0 + 3e-9), within: 0.0) is none

  // All of this wall has the same x, so that's never rounded, however large it is.
  wall = flatten.onto(sheet(2, 2, (x, y) => vec3(1e300, x, y)), :square)
  expect wall.to_flat(vec3(1e300, 1.0, 0.5), within: 0.0) is not none
  expect wall.to_flat(vec3(1e300, 1.0 + 1e-11, 0.5), within: 0.0) is none
}

test "where the steps between floats differ over a patch, the allowance is the widest of them" {
  sign = each(1.0, -1.0)
  map = flatten.onto(sheet(2, 2, (x, y) => vec3(sign * (1.0.ldexp(30) - 0.5 + x), y, 0.0)), :square)
  (edge, step) = (sign * (1.0.ldexp(30) + 0.5), sign * 1.0.ldexp(-22))
  expect map.to_flat(vec3(edge + step, 0.5, 0.0), within: 0.0) is not none
  expect map.to_flat(vec3(edge + 2.0 * step, 0.5, 0.0), within: 0.0) is none
}

test "a position is found again on a patch of the smallest floats, or of the largest" {
  largest = F64.max_value()
  (low, high) = each((0.0, 1.0.ldexp(-1064)), (1.5.ldexp(971), largest), (-largest, largest))
  mesh = sheet(2, 2, (x, y) => vec3(x, y, x * y).map(t => low * (1.0 - t) + high * t))
  map = flatten.onto(mesh, :square)
  for x in 0..=7 {
    for y in 0..=7 {
      spot = map.to_surface(vec2(F64(x) / 7.0, F64(y) / 7.0)) else panic("the map fills the square")
      expect spot.position.is_finite() and map.to_flat(spot.position, within: 0.0) is not none
    }
  }
}

// The most surface length for a flat length, among the faces within rounding of a flat point.
fn magnification(mesh: Mesh, map: FlatMap, spot: Spot) -> F64 {
  var most = map.stretches()[spot.face].most
  for face, corners in mesh.faces {
    for (from, to) in sides(corners) {
      if distance_to_edge(spot.flat, point(map, from), point(map, to)) <= flat_rounding {
        most = max(most, map.stretches()[face].most)
      }
    }
  }

  most * map.scale()
}

// Takes a position in each face to the map and back, and returns the worst miss.
fn worst_return(mesh: Mesh, map: FlatMap, seed: u16) -> F64 {
  var rng = random.new(seed), worst = 0.0
  for face in 0..mesh.faces.size {
    position = position_at(mesh, face, some_weights(edit rng))
    spot = map.to_flat(position) else panic("there's no limit")
    home = map.to_surface(spot.flat) else panic("{spot.flat} is on the map")
    miss = (home.position - position).length()
    expect miss <= rounding(mesh) + flat_rounding * magnification(mesh, map, spot)
    worst = max(worst, miss)
  }

  worst
}

test "a position comes home but for rounding, which the stretch magnifies" (patch: Patch) {
  mesh = patch.mesh()
  _ = worst_return(mesh, flatten.onto(mesh, patch.outline, each(Kind.all)), patch.seed)
}

test "a position near the end of a sock comes home less closely the longer that is" {
  (radii, allowed) = each((10, 1e-11), (20, 1e-7), (30, 0.005), (35, 0.5))
  mesh = revolved(12, 2 * radii, ring => (1.0, ring / 2.0))
  expect worst_return(mesh, flatten.onto(mesh, each(Outline.all)), 1) < allowed
}
