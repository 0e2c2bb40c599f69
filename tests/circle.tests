// Plain maps on the circle.
import flatten { Mesh }
import vectors { vec2, vec3 }
import ./answers { point }
import ./model_solve { model_circle, model_points, thinnest }
import ./rules { expect_sound_plain }
import ./samples { crumpled, joined, mesh_of, revolved, sheet, sheet_with_collapsed_face }

test "the border is spaced by length, from the circle's rightmost point" {
  // The sides are 3, 5 and 4 long, so the corners are at 0, 90 and 240 degrees.
  mesh = mesh_of([vec3(0.0, 0.0, 0.0), vec3(3.0, 0.0, 0.0), vec3(0.0, 0.0, 4.0)], [[0, 1, 2]])
  [a, b, c] = flatten.onto(mesh, :circle).triangle(0)
  expect a == vec2(1.0, 0.5) and b == vec2(0.5, 1.0)
  expect (c - vec2(0.25, 0.5 - 3.0.sqrt() / 4.0)).length() < 1e-15
}

test "a patch that's already a flat circle keeps its shape" {
  mesh = revolved(12, 5, ring => (ring * ring / 50.0, 0.0))
  map = flatten.onto(mesh, :circle)
  for vertex, position in mesh.vertices {
    expect (point(map, vertex) - position.xy() - vec2(0.5, 0.5)).length() < 1e-14
  }
}

test "a crumpled disk lies where the model puts it" (seed: u16, steps: u8) {
  expect_model_answer(crumpled(seed, steps))
}

test "a disk whose thinnest face is about a rounding error high lies where the model puts it" {
  expect_model_answer(crumpled(0, 105))
}

// Some crumpled disks are in effect long, thin tubes. One may only be refused if the model
// agrees that it has a face that's too thin for floats.
fn expect_model_answer(mesh: Mesh) {
  expected = model_points(mesh, model_circle(mesh))
  map = flatten.onto(mesh, :circle) catch :folded(_) {
    expect thinnest(mesh, expected) < 1e-14
    return
  }

  expect_sound_plain(mesh, map, :circle)
  for vertex, flat in expected { expect (point(map, vertex) - flat).length() < 1e-9 }
}

test "the mesh's units and position make no difference" {
  map = flatten.onto(sheet(4, 4, (x, y) => vec3(0.0, x + y * y, y)), :circle)
  scale = 1.0.ldexp(each(-1060, -500, 0, 1022))
  far = each(0.0, -1e300)
  moved = sheet(4, 4, (x, y) => vec3(far, scale * (x + y * y), scale * y))
  expect flatten.onto(moved, :circle).points() == map.points()
}

test "a vertex that no face uses has no flat point" {
  map = flatten.onto(joined([[1, 3, 4]]), :circle)
  expect map.points().map(flat => flat is not none) == [false, true, false, true, true]
}

test "a face with no area on the surface gets some in the map" {
  mesh = sheet_with_collapsed_face(each(0..32), each(0.0, 0.5, 1.0))
  expect_sound_plain(mesh, flatten.onto(mesh, :circle), :circle)
}

test "a deep sock lies flat, and one that's too deep for floats is refused" {
  sock = revolved(12, 60, ring => (1.0, ring / 2.0))
  expect_sound_plain(sock, flatten.onto(sock, :circle), :circle)
  expect flatten.onto(revolved(12, 120, ring => (1.0, ring / 2.0)), :circle) fails :folded(_)
}
