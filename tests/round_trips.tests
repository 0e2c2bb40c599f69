// A point that goes to the other side and back comes home, within the bounds of rule 5 in NOTES.md.
import flatten { FlatMap, Kind, Mesh, Outline, Spot }
import random
import vectors { Vec2, vec2, vec3 }
import extra/space/shapes
import ./answers { point }
import ./faces { sides }
import ./patches {
  Patch, distance_to_edge, flat_at, flat_rounding, position_at, rounding, some_weights,
  surveyed_hill,
}
import ./samples { crumpled, revolved, sheet }

test "every point of the square goes to the surface and comes home" (x: u8, y: u8) {
  map = flatten.onto(revolved(9, 4, ring => (ring, ring.sin())), :square)
  flat = vec2(F64(x) / 255.0, F64(y) / 255.0)
  spot = map.to_surface(flat) else panic("the map fills the square")
  home = map.to_flat(spot.position, within: 0.0) else panic("the spot is on the surface")
  expect (home.flat - flat).length() < 1e-14
  expect 0.0 <= home.flat.x <= 1.0 and 0.0 <= home.flat.y <= 1.0
}

test "a point of a crumpled surface goes to the map and comes home" (seed: u16, steps: u8) {
  mesh = crumpled(seed, steps % 30)
  map = flatten.onto(mesh, :circle)
  var rng = random.new(seed)
  for face, [a, b, c] in mesh.faces {
    (s, t) = (rng.float(), [0.0, rng.float()][rng.below(2)])
    position = mesh.vertices[a].mix(mesh.vertices[b], s).mix(mesh.vertices[c], t)
    [p, q, r] = map.triangle(face)
    spot = map.to_flat(position, within: 0.0) else panic("the position is on the surface")
    expect (spot.flat - p.mix(q, s).mix(r, t)).length() < 1e-9
    home = map.to_surface(spot.flat) else panic("the spot is on the map")

    // A flat rounding error is magnified by the stretch.
    stretch = max(map.stretches()[face].most, map.stretches()[home.face].most)
    expect (home.position - position).length() < 1e-14 * (1.0 + stretch * map.scale())
  }
}

// Takes a flat point to the surface and back.
fn expect_flat_comes_home(mesh: Mesh, map: FlatMap, flat: Vec2<F64>) {
  spot = map.to_surface(flat) else panic("{flat} is on the map")
  home = map.to_flat(spot.position, within: 0.0) else panic("{spot.position} is on the surface")
  expect (home.position - spot.position).length() <= rounding(mesh)

  // Another face may have the same position, and so may other points of a face with no area.
  least = map.stretches()[spot.face].least * map.scale()
  if home.face == spot.face and least > 0.0 {
    expect (home.flat - flat).length() <= flat_rounding + rounding(mesh) / least
  }
}

test "a flat point comes home, with no margin, wherever the patch is" (patch: Patch) {
  mesh = patch.mesh()
  map = flatten.onto(mesh, patch.outline, each(Kind.all))
  var rng = random.new(patch.seed)
  for face in 0..mesh.faces.size {
    expect_flat_comes_home(mesh, map, flat_at(map, face, some_weights(edit rng)))
  }
}

test "a flat point comes home by any face on a hill, which never touches itself" (patch: Patch) {
  mesh = Patch { ..patch, shape: :hill }.mesh()
  map = flatten.onto(mesh, patch.outline, each(Kind.all))
  least = map.stretches().map(stretch => stretch.least).min() else panic("there are faces")
  var rng = random.new(patch.seed)
  for face in 0..mesh.faces.size {
    flat = flat_at(map, face, some_weights(edit rng))
    spot = map.to_surface(flat) else panic("{flat} is on the map")
    expect map.to_flat(spot.position, within: 0.0) is some(home)
      and (home.flat - flat).length() <= flat_rounding + rounding(mesh) / (least * map.scale())
  }
}

test "a flat point comes home to within a billionth on a small hill in survey coordinates" {
  map = flatten.onto(surveyed_hill(), :square)
  var rng = random.new(1)
  for _ in 0..500 {
    flat = vec2(rng.float(), rng.float())
    spot = map.to_surface(flat) else panic("the map fills the square")
    expect map.to_flat(spot.position, within: 0.0) is some(home)
      and (home.flat - flat).length() < 1e-9
  }
}

test "a position is found again on a patch of the smallest floats, or of the largest" {
  largest = F64.max_value()
  (low, high) = each((0.0, 1.0.ldexp(-1064)), (1.5.ldexp(971), largest), (-largest, largest))
  mesh = sheet(2, 2, (x, y) => vec3(x, y, x * y).map(t => low * (1.0 - t) + high * t))
  map = flatten.onto(mesh, :square)
  for x in 0..=7 {
    for y in 0..=7 {
      spot = map.to_surface(vec2(F64(x) / 7.0, F64(y) / 7.0)) else panic("the map fills the square")
      expect spot.position.is_finite() and map.to_flat(spot.position, within: 0.0) is not none
    }
  }
}

// The most surface length for a flat length, among the faces within rounding of a flat point.
fn magnification(mesh: Mesh, map: FlatMap, spot: Spot) -> F64 {
  var most = map.stretches()[spot.face].most
  for face, corners in mesh.faces {
    for (from, to) in sides(corners) {
      if distance_to_edge(spot.flat, point(map, from), point(map, to)) <= flat_rounding {
        most = max(most, map.stretches()[face].most)
      }
    }
  }

  most * map.scale()
}

// Takes a position in each face to the map and back, and returns the worst miss.
fn worst_return(mesh: Mesh, map: FlatMap, seed: u16) -> F64 {
  var rng = random.new(seed), worst = 0.0
  for face in 0..mesh.faces.size {
    position = position_at(mesh, face, some_weights(edit rng))
    spot = map.to_flat(position) else panic("there's no limit")
    home = map.to_surface(spot.flat) else panic("{spot.flat} is on the map")
    miss = (home.position - position).length()
    expect miss <= rounding(mesh) + flat_rounding * magnification(mesh, map, spot)
    worst = max(worst, miss)
  }

  worst
}

test "a position comes home but for rounding, which the stretch magnifies" (patch: Patch) {
  mesh = patch.mesh()
  _ = worst_return(mesh, flatten.onto(mesh, patch.outline, each(Kind.all)), patch.seed)
}

test "a position near the end of a sock comes home less closely the longer that is" {
  (radii, allowed) = each((10, 1e-11), (20, 1e-7), (30, 0.005), (35, 0.5))
  mesh = revolved(12, 2 * radii, ring => (1.0, ring / 2.0))
  expect worst_return(mesh, flatten.onto(mesh, each(Outline.all)), 1) < allowed
}
