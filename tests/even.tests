import flatten { FlatMap, Mesh, Outline }
import math
import random
import vectors { vec2, vec3 }
import ./plain as textbook { thinnest }
import ./rules { expect_sound_even, point }
import ./samples { cells, crumpled_for, head, jagged, mesh_of, piled_up, pyramid, revolved, sheet }

// Returns the even map of a patch that has a plain one, once it's been checked against that.
fn even_beside_plain(mesh: Mesh, outline: Outline) -> FlatMap {
  (plain, even) = (flatten.onto(mesh, outline), flatten.onto(mesh, outline, :even))
  expect_sound_even(mesh, even, outline)
  expect even.overall_stretch() <= plain.overall_stretch()
  expect even.overall_stretch() < plain.overall_stretch() or even.points() == plain.points()
  expect even.points().map(flat => flat is none) == plain.points().map(flat => flat is none)
  expect even.border() == plain.border()
  for vertex in plain.border() {
    flat = point(plain, vertex)
    if flat.map(x => x.round()) == flat { expect point(even, vertex) == flat }
  }

  expect point(even, even.border()[0]) == point(plain, plain.border()[0])
  expect enclosed_area(even) >= 0.95 * enclosed_area(plain)
  even
}

fn enclosed_area(map: FlatMap) -> F64 {
  points = map.border().map(vertex => point(map, vertex))
  math.sum_of_pairs(points, points[1..] + points[..1], (from, to) => from.cross(to) / 2.0)
}

// The same patch in other units, with its vertices, its faces and their corners in another order.
fn relisted(mesh: Mesh, seed: u16) -> Mesh {
  var rng = random.new(seed), places = List.filled_by(mesh.vertices.size, vertex => vertex)
  rng.shuffle(edit places)
  unit = 10.0.pow(200.0 * rng.float() - 100.0)
  var vertices = copy mesh.vertices, faces = copy mesh.faces
  for vertex, place in places { vertices[place] = mesh.vertices[vertex].scale(unit) }
  for edit face in faces {
    k = rng.below(3)
    face = [places[face[k]], places[face[(k + 1) % 3]], places[face[(k + 2) % 3]]]
  }

  rng.shuffle(edit faces)
  mesh_of(vertices, faces)
}

test "a pyramid and a rectangle are no worse, with the same corners" {
  _ = even_beside_plain(each(pyramid(), cells(16, 4, (_, _) => true)), :square)
}

test "a square that isn't distorted stays as it is" {
  mesh = cells(8, 8, (_, _) => true)
  (plain, even) = (flatten.onto(mesh, :square), even_beside_plain(mesh, :square))
  expect even.overall_stretch().is_near(1.0, 1e-12)
  for vertex in 0..81 {
    expect (point(even, vertex) - point(plain, vertex)).length() < 1e-6
  }
}

test "a head is evened out" {
  mesh = each(head(), relisted(head(), 1), relisted(head(), 2))
  expect even_beside_plain(mesh, each(Outline.all)).overall_stretch() <= 1.25
}

test "a jagged edge slides, so that its ears aren't slivers" {
  map = even_beside_plain(
    each(jagged(10), relisted(jagged(10), 1), relisted(jagged(10), 2)),
    :circle,
  )
  expect map.overall_stretch() <= 1.4
  expect map.border().min() is some(lowest) and point(map, lowest) == vec2(1.0, 0.5)
}

test "a border that would bunch up stops at 95% of its area" {
  // This cone leans far over to one side.
  wheel = revolved(5, 1, ring => (ring, 0.0))
  mesh = mesh_of([vec3(20.0, 10.0, 1.0)] + wheel.vertices[1..], wheel.faces)
  expect enclosed_area(even_beside_plain(mesh, :circle))
    < 0.951 * enclosed_area(flatten.onto(mesh, :circle))
}

test "a crumpled disk's even map is sound, and no worse" (seed: u16, steps: u8, outline: Outline) {
  _ = even_beside_plain(crumpled_for(outline, seed, steps % 50), outline)
}

test "so is that of a patch whose vertices pile up" (picks: [u8; 25], outline: Outline) {
  _ = even_beside_plain(piled_up(picks), outline) catch :no_area {
    expect flatten.onto(piled_up(picks), outline) fails :no_area
    expect flatten.onto(piled_up(picks), outline, :even) fails :no_area
  }
}

test "a face with no area on the surface is far higher than a rounding error in an even map" {
  whole = sheet(4, 4, (x, y) => vec3(x, y, x * y))
  [a, b, c] = whole.faces[each(0..32)]
  var vertices = copy whole.vertices
  vertices[a] = vertices[b].mix(vertices[c], each(0.0, 0.5))
  if each(false, true) { vertices[c] = vertices[a] }
  map = even_beside_plain(mesh_of(vertices, whole.faces), each(Outline.all))
  expect thinnest(whole, map.points().filter_map(flat => flat)) > 1e-12
}
