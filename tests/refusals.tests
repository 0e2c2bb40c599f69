import flatten { Mesh, Outline }
import vectors { vec3 }
import ./rules { expect_sound }
import ./samples { joined, mesh_of, revolved, sheet, star, torus_faces }

fn answer(mesh: Mesh, outline: Outline) -> Text {
  _ = flatten.onto(mesh, outline) catch e { return "{e}" }
  "flattened"
}

test "each refusal says what's wrong" {
  expect answer(joined(torus_faces()[1..]), each(Outline.all))
    == "the mesh isn't a disk: it has 1 piece, 1 border, 1 handle"
  expect answer(joined([[0, 1, 2], [0, 3, 2]]), :circle)
    == "faces 0 and 1 are wound in opposite directions"
  expect answer(sheet(1, 1, (x, _) => vec3(x, 0.0, 0.0)), :circle) == "the patch has no area"
  expect answer(joined([[0, 1, 2]]), :square)
    == "a border of three vertices can't reach the square's four corners"
  expect answer(star(6), :square)
    == "the patch has 6 ears, and the square only fits four (see split_chords)"
  expect answer(revolved(6, 99, ring => (1.0, ring)), :circle)
    .ends_with(" is squeezed too small for flat coordinates to hold")
}

// With so few positions, many edges have no length and many faces have no area.
test "a patch whose vertices pile up isn't refused, unless it has no area" (
  picks: [u8; 25],
  outline: Outline,
) {
  vertices = picks.map(pick => vec3(F64(pick % 3), F64(pick / 3 % 3), F64(pick / 9 % 2)))
  mesh = mesh_of(vertices, sheet(4, 4, (x, y) => vec3(x, y, 0.0)).faces)
  if mesh.faces.all(
    ([a, b, c]) => (vertices[b] - vertices[a]).cross(vertices[c] - vertices[a]).length() == 0.0
  ) {
    expect flatten.onto(mesh, outline) fails :no_area
    return
  }

  map = flatten.onto(mesh, outline)
  expect_sound(mesh, map, outline)
  expect map.stretches().all(stretch => 0.0 <= stretch.least <= stretch.most < F64.infinity())
}
