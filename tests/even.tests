import flatten { FlatMap, Mesh, Outline }
import vectors { vec2, vec3 }
import ./answers { corners_of, point }
import ./model_solve { thinnest }
import ./rules { enclosed_area, even_beside_plain, expect_sound_map }
import ./samples {
  cells, comb, crumpled_for, head, jagged, mesh_of, piled_up, pyramid, relisted, revolved, sheet,
  sheet_with_collapsed_face, tube, without_ears,
}

test "the even maps of a pyramid and a rectangle are no worse, and have the same corners" {
  _ = even_beside_plain(each(pyramid(), cells(16, 4, (_, _) => true)), :square)
}

test "a square that isn't distorted stays as it is" {
  mesh = cells(8, 8, (_, _) => true)
  (plain, even) = (flatten.onto(mesh, :square), even_beside_plain(mesh, :square))
  expect even.overall_stretch().is_near(1.0, 1e-12)
  for vertex in 0..81 {
    expect (point(even, vertex) - point(plain, vertex)).length() < 1e-6
  }
}

test "a head is evened out" {
  mesh = each(head(), relisted(head(), 1), relisted(head(), 2))
  expect even_beside_plain(mesh, each(Outline.all)).overall_stretch() <= 1.25
}

test "a jagged edge slides, so that its ears aren't slivers" {
  map = even_beside_plain(
    each(jagged(10), relisted(jagged(10), 1), relisted(jagged(10), 2)),
    :circle,
  )
  expect map.overall_stretch() <= 1.4
  expect map.border().min() is some(lowest) and point(map, lowest) == vec2(1.0, 0.5)
}

test "a border that would bunch up stops at 95% of its area" {
  // This cone leans far over to one side.
  wheel = revolved(5, 1, ring => (ring, 0.0))
  mesh = mesh_of([vec3(20.0, 10.0, 1.0)] + wheel.vertices[1..], wheel.faces)
  expect enclosed_area(even_beside_plain(mesh, :circle))
    < 0.951 * enclosed_area(flatten.onto(mesh, :circle))
}

test "a crumpled disk's even map is sound, and no worse" (seed: u16, steps: u8, outline: Outline) {
  _ = even_beside_plain(crumpled_for(outline, seed, steps % 50), outline)
}

test "the even map of a patch whose vertices pile up is sound, and no worse" (
  picks: [u8; 25],
  outline: Outline,
) {
  _ = even_beside_plain(piled_up(picks), outline) catch :no_area {
    expect flatten.onto(piled_up(picks), outline) fails :no_area
    expect flatten.onto(piled_up(picks), outline, :even) fails :no_area
  }
}

test "a face with no area on the surface is far higher than a rounding error in an even map" {
  mesh = sheet_with_collapsed_face(each(0..32), each(0.0, 0.5), moves_last: each(false, true))
  map = even_beside_plain(mesh, each(Outline.all))
  expect thinnest(mesh, map.points().filter_map(flat => flat)) > 1e-12
}

test "a finger is evened out, however it's listed" {
  mesh = each(tube(8), relisted(tube(8), 1), relisted(tube(8), 2))
  expect even_beside_plain(mesh, each(Outline.all)).overall_stretch() <= 1.8
}

fn even_in_place_of_folded(mesh: Mesh, outline: Outline) -> FlatMap {
  expect flatten.onto(mesh, outline) fails :folded(_)
  map = flatten.onto(mesh, outline, :even)
  expect_sound_map(mesh, map, outline)
  map
}

test "a sock that's too long for a plain map gets an even one, whose round trips come home" {
  // When the shortest edges were merged first, this order twisted the map to a figure of 5.5.
  mesh = each(tube(60), relisted(tube(60), 97))
  map = even_in_place_of_folded(mesh, :circle)
  expect map.overall_stretch() <= 5.0
  radius = mesh.vertices.map(vertex => vertex.x).max() else panic("there are vertices")
  for [a, b, c] in mesh.faces {
    middle = (mesh.vertices[a] + mesh.vertices[b] + mesh.vertices[c]).scale(1.0 / 3.0)
    expect map.to_flat(middle) is some(spot)
      and map.to_surface(spot.flat) is some(home)
      and (home.position - middle).length() < 1e-9 * radius
  }
}

type Spokes = Int where 3 <= it <= 6

test "a narrow sock that's too long for a plain map gets an even one, however it's listed" (
  spokes: Spokes,
  seed: u16,
  outline: Outline,
) {
  if spokes == 3 and outline is :square { return }
  expect even_in_place_of_folded(relisted(tube(45, spokes), seed), outline).overall_stretch() < 6.0
}

test "a comb is evened out on the square, even if its plain map is folded" {
  expect even_beside_plain(without_ears(comb(10)), :square).overall_stretch() <= 3.6
  long = without_ears(comb(24))
  mesh = each(long, relisted(long, 1), relisted(long, 2))
  expect even_in_place_of_folded(mesh, :square).overall_stretch() <= 5.5
}

test "the short comb reaches 3.6 in any order, unless its corners rule that out" (seed: u16) {
  expect_even_comb(seed)
}

test "the short comb reaches 3.7 with its corners on the four teeth at one end" {
  expect_even_comb(each(6, 10))
}

// NOTES.md gives these two limits.
fn expect_even_comb(seed: u16) {
  mesh = relisted(without_ears(comb(10)), seed)
  map = even_beside_plain(mesh, :square)
  unit = (mesh.vertices.map(vertex => vertex.x).max() else panic("there are vertices")) / 22.0
  teeth = corners_of(map)
    .filter(vertex => mesh.vertices[vertex].y > 0.0)
    .map(vertex => ((mesh.vertices[vertex].x / unit - 1.0) / 4.0).round())
    .sorted()

  is_lopsided = teeth == [0.0, 1.0, 2.0, 3.0] or teeth == [2.0, 3.0, 4.0, 5.0]
  expect map.overall_stretch() <= if is_lopsided { 3.7 } else { 3.6 }
}

test "a crumpled disk that's in effect a long tube gets an even map" {
  outline = each(Outline.all)
  expect even_in_place_of_folded(crumpled_for(outline, 0, 250), outline).overall_stretch() < 6.0
}

test "a shallow cone of slivers is evened out" {
  mesh = revolved(400, 2, ring => (ring, ring))
  expect even_beside_plain(mesh, :square).points() != flatten.onto(mesh, :square).points()
}

test "an even map is the same each time, and in any units that don't round" {
  mesh = sheet(4, 4, (x, y) => vec3(x, y, 4.0 * x * y))
  unit = 1.0.ldexp(each(-1000, 0, 1000))
  scaled = mesh_of(mesh.vertices.map(vertex => vertex.scale(unit)), mesh.faces)
  expect flatten.onto(scaled, :circle, :even).points()
    == flatten.onto(mesh, :circle, :even).points()
}
