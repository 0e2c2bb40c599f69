import flatten { Mesh, Outline }
import random
import vectors { vec2, vec3 }
import extra/space/shapes
import ./answers { point }
import ./samples { crumpled, mesh_of, revolved, sheet }

// 4 by 2, and standing upright at y = 10.
fn wall() -> Mesh { sheet(2, 2, (x, y) => vec3(4.0 * x, 10.0, 2.0 * y)) }

test "a spot has both of its addresses, and its place in a face" {
  map = flatten.onto(wall(), :square)
  found = each(map.to_surface(vec2(0.375, 0.125)), map.to_flat(vec3(1.5, 10.0, 0.25)))
  spot = found else panic("the spot is on the wall")
  expect spot.face == 0 and (spot.weights[0] - 0.25).abs() + (spot.weights[1] - 0.5).abs() < 1e-15
  expect (spot.flat - vec2(0.375, 0.125)).length() < 1e-15
  expect (spot.position - vec3(1.5, 10.0, 0.25)).length() < 1e-14
}

test "a flat point off the map is only found within the margin" {
  map = flatten.onto(wall(), :square)
  expect map.to_surface(vec2(1.001, 0.5)) is none
  expect map.to_surface(vec2(1.25, 0.5), within: 0.24) is none
  expect map.to_surface(vec2(1.25, 0.5), within: 0.25)?.position == vec3(4.0, 10.0, 1.0)
}

test "a position off the surface goes to the nearest spot, within a distance in the mesh's units" {
  map = flatten.onto(wall(), :square)
  expect map.to_flat(vec3(4.0, 13.0, 1.0))?.flat == vec2(1.0, 0.5)
  expect map.to_flat(vec3(4.0, 13.0, 1.0), within: 3.0)?.flat == vec2(1.0, 0.5)
  expect map.to_flat(vec3(4.0, 13.0, 1.0), within: 2.9) is none
}

test "a point that isn't finite is nowhere" {
  map = flatten.onto(wall(), :square)
  bad = each(F64.nan(), F64.infinity())
  expect map.to_surface(vec2(bad, 0.5), within: F64.infinity()) is none
  expect map.to_flat(vec3(1.0, bad, 1.0)) is none
}

test "a point that's so far away that its squared distance overflows still finds a spot" {
  map = flatten.onto(wall(), :square)
  expect map.to_surface(vec2(1e300, 0.5), within: F64.infinity()) is not none
  expect map.to_surface(vec2(1e300, 0.5), within: 1e299) is none
  expect map.to_flat(vec3(1e300, 1e300, 0.0)) is not none
  expect map.to_flat(vec3(1e300, 1e300, 0.0), within: 1e299) is none
}

test "a position that's more patch widths away than a float can count is infinitely far" {
  map = flatten.onto(sheet(2, 2, (x, y) => vec3(x, y, 0.0).scale(1e-300)), :square)
  expect map.to_flat(vec3(1e300, 1e300, 0.0)) is none
}

test "each vertex is found from both sides, even deep in a sock" {
  mesh = revolved(12, 30, ring => (1.0, ring / 2.0))
  map = flatten.onto(mesh, each(Outline.all))
  for vertex, position in mesh.vertices {
    expect map.to_flat(position, within: 0.0) is some(spot)
      and (spot.flat - point(map, vertex)).length() < 1e-15
    expect map.to_surface(point(map, vertex)) is some(back)
      and (back.position - position).length() < 1e-8
  }
}

test "every point of the square goes to the surface and comes home" (x: u8, y: u8) {
  map = flatten.onto(revolved(9, 4, ring => (ring, ring.sin())), :square)
  flat = vec2(F64(x) / 255.0, F64(y) / 255.0)
  spot = map.to_surface(flat) else panic("the map fills the square")
  home = map.to_flat(spot.position, within: 0.0) else panic("the spot is on the surface")
  expect (home.flat - flat).length() < 1e-14
  expect 0.0 <= home.flat.x <= 1.0 and 0.0 <= home.flat.y <= 1.0
}

test "a point of a crumpled surface goes to the map and comes home" (seed: u16, steps: u8) {
  mesh = crumpled(seed, steps % 30)
  map = flatten.onto(mesh, :circle)
  var rng = random.new(seed)
  for face, [a, b, c] in mesh.faces {
    (s, t) = (rng.float(), [0.0, rng.float()][rng.below(2)])
    position = mesh.vertices[a].mix(mesh.vertices[b], s).mix(mesh.vertices[c], t)
    [p, q, r] = map.triangle(face)
    spot = map.to_flat(position, within: 0.0) else panic("the position is on the surface")
    expect (spot.flat - p.mix(q, s).mix(r, t)).length() < 1e-9
    home = map.to_surface(spot.flat) else panic("the spot is on the map")

    // A flat rounding error is magnified by the stretch.
    stretch = max(map.stretches()[face].most, map.stretches()[home.face].most)
    expect (home.position - position).length() < 1e-14 * (1.0 + stretch * map.scale())
  }
}

test "no face has a point that's nearer than the one found" (
  seed: u16,
  steps: u8,
  x: i8,
  y: i8,
  z: i8,
) {
  mesh = crumpled(seed, steps % 30)
  position = vec3(F64(x), F64(y), F64(z)).scale(0.02)
  spot = flatten.onto(mesh, :circle).to_flat(position) else panic("there's no limit")
  distances = mesh.faces.map(([a, b, c]) => {
    nearest = shapes.closest_point_on_triangle(
      position,
      mesh.vertices[a],
      mesh.vertices[b],
      mesh.vertices[c],
    )
    (nearest - position).length()
  })

  expect distances.min() is some(least)
    and (spot.position - position).length().is_near(least, 1e-12)
}

test "a face with no area on the surface can still be looked up" {
  corners = [vec3(0.0, 0.0, 0.0), vec3(1.0, 0.0, 0.0), vec3(0.0, 1.0, 0.0), vec3(0.0, 3.0, 0.0)]
  map = flatten.onto(mesh_of(corners, [[0, 1, 2], [0, 2, 3]]), :circle)
  spot = map.to_flat(vec3(1.0, 2.0, 0.0)) else panic("there's no limit")
  expect spot.face == 1 and (spot.position - vec3(0.0, 2.0, 0.0)).length() < 1e-15
  expect map.to_surface(spot.flat) is some(home)
    and (home.position - spot.position).length() < 1e-14
}

test "one that's only ten widths away is found, even if its distance overflows" {
  map = flatten.onto(sheet(2, 2, (x, y) => vec3(1e308 + 2e307 * x, 2e307 * y, 0.0)), :square)
  expect map.to_flat(vec3(-1e308, 0.0, 0.0))?.flat == vec2(0.0, 0.0)
}

test "a lookup is the same in any units" (left: i8, x: i8, y: i8, z: i8, within: u8) {
  // In the largest of these, an i8 reaches nearly to the end of the floats.
  unit = 1.5.ldexp(each(-1000, -500, 500, 1016))
  found = [1.5, unit].map(size => {
    mesh = sheet(2, 2, (s, t) => vec3(F64(left) + 8.0 * s, 8.0 * t, 4.0 * s * t).scale(size))
    map = flatten.onto(mesh, :square)
    position = vec3(F64(x), F64(y), F64(z)).scale(size)
    (map.to_flat(position)?.flat, map.to_flat(position, within: F64(within / 2) * size)?.flat)
  })

  expect found[0].0 is not none and found[1] == found[0]
}
