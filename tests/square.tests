// Plain maps on the square, whose corners the package chooses.
import flatten { Mesh }
import vectors { vec2, vec3 }
import ./answers { corners_of, point }
import ./faces { all_sides, border_of }
import ./model_solve { model_points }
import ./rules { expect_sound_plain }
import ./samples {
  crumpled, crumpled_for, joined, mesh_of, revolved, sheet, sheet_with_collapsed_face, star,
}

test "a flat rectangle is just scaled, however long it is" {
  length = each(1.0, 3.0, 1000.0)
  mesh = sheet(16, 3, (x, y) => vec3(length * x * x, y, 0.0))
  map = flatten.onto(mesh, :square)
  expect map.border()[0] == 0
  for vertex, position in mesh.vertices {
    expect (point(map, vertex) - vec2(position.x / length, position.y)).length() < 1e-12
  }
}

test "a round border is cut into four equal sides" {
  mesh = revolved(64, 3, ring => (ring, ring * ring))
  map = flatten.onto(mesh, :square)
  expect_sound_plain(mesh, map, :square)
  expect corners_of(map)[..] == [0, 16, 32, 48].map(place => map.border()[place])
}

test "an ear gets a corner even if it's blunt and others are sharp" {
  whole = sheet(6, 6, (x, y) => vec3(x, y, 0.0))
  mesh = mesh_of(whole.vertices + [vec3(0.4, -0.001, 0.0)], whole.faces + [[3, 2, 49]])
  map = flatten.onto(mesh, :square)
  expect_sound_plain(mesh, map, :square)
  expect corners_of(map).has(49)
}

test "a patch that can't fit the square is refused, and still fits the circle" {
  expect flatten.onto(joined([[0, 1, 2]]), :square) fails :three_vertex_border
  expect_sound_plain(star(4), flatten.onto(star(4), :square), :square)
  expect flatten.onto(star(5), :square) fails :too_many_ears(5)
  expect_sound_plain(star(5), flatten.onto(star(5), :circle), :circle)
}

test "a crumpled disk lies where the model puts it, given its border" (seed: u16, steps: u8) {
  mesh = crumpled_for(:square, seed, steps % 50)
  map = flatten.onto(mesh, :square)
  expect_sound_plain(mesh, map, :square)
  expected = model_points(mesh, Map.of(map.border(), vertex => (vertex, point(map, vertex))))
  for vertex, flat in expected { expect (point(map, vertex) - flat).length() < 1e-9 }
}

test "each side of a bent, uneven patch is spaced by its own lengths" {
  // Along the first side, the edges are 5 and 15 long. Along the third, they're both 12.
  mesh =
    sheet(2, 2, (x, y) => vec3(12.0 * x * x, 0.0, 16.0 * x * x).mix(vec3(24.0 * x, 20.0, 0.0), y))
  map = flatten.onto(mesh, :square)
  expect (point(map, 1) - vec2(0.25, 0.0)).length() < 1e-15
  expect (point(map, 7) - vec2(0.5, 1.0)).length() < 1e-15
  expect_sound_plain(mesh, map, :square)
}

test "a face with no area on the surface gets some in the square" {
  mesh = sheet_with_collapsed_face(each(0..32), each(0.0, 0.5, 1.0))
  expect_sound_plain(mesh, flatten.onto(mesh, :square), :square)
}

test "the square is only refused if no choice of corners would do" (
  seed: u16,
  steps: u8,
  odds: u8,
) {
  mesh = crumpled(seed, steps % 30, odds % 3)
  map = flatten.onto(mesh, :square) catch e {
    expect e is :three_vertex_border | :too_many_ears(_)
    expect not has_usable_corners(mesh)
    return
  }

  expect_sound_plain(mesh, map, :square)
}

// Tries every four border vertices, for a choice that leaves no inner edge along a side.
fn has_usable_corners(mesh: Mesh) -> Bool {
  border = border_of(mesh.faces)
  size = border.size
  chords = all_sides(mesh.faces)
    .filter_map(((a, b)) => (try border.find(a), try border.find(b)))
    .filter(((i, j)) => j != (i + 1) % size)

  for d in 0..size {
    for c in 0..d {
      for b in 0..c {
        for a in 0..b {
          // Each chord is listed in both directions, so this looks on both sides of it.
          if chords.all(
            ((i, j)) => [a, b, c, d].any(k => 0 < (k - i).floor_mod(size) < (j - i).floor_mod(size))
          ) {
            return true
          }
        }
      }
    }
  }

  false
}
