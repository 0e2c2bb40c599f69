// Flat labels whose vertices nearly or exactly coincide, as cutting and stitching leave them.
import flatten { Corners, FlatMap, Mesh }
import random
import vectors { vec2, vec3 }
import ./rules { even_beside_plain, point }
import ./samples { grid_faces, mesh_of, relisted }

// A rectangle at z = 0, with its own corners counterclockwise from (0, 0).
data Label { mesh: Mesh, corners: Corners }

fn grid(columns: [F64], rows: [F64]) -> Label {
  vertices = rows.flat_map(y => columns.map(x => vec3(x, y, 0.0)))
  faces = grid_faces(columns.size - 1, rows.size - 1, (x, y) => y * columns.size + x)
  Label {
    mesh: mesh_of(vertices, faces),
    corners: [0, columns.size - 1, vertices.size - 1, vertices.size - columns.size],
  }
}

// The label as it is for order 0, and otherwise shuffled.
fn Label.in_order(self, order: u16) -> Label {
  if order == 0 { return self }

  // Positions can't tell a seam's vertices apart, so this shuffles their indexes.
  indexes = List.filled_by(@mesh.vertices.size, vertex => vec3(F64(vertex), 0.0, 0.0))
  shuffled = relisted(mesh_of(indexes, @mesh.faces), order, decades: 0.0)
  sources = shuffled.vertices.map(index => index.x.to_int() else panic("it's an index"))
  [a, b, c, d] = @corners.filter_map(corner => sources.find(corner)) else panic("none is lost")
  Label {
    mesh: mesh_of(sources.map(vertex => @mesh.vertices[vertex]), shuffled.faces),
    corners: [a, b, c, d],
  }
}

// Gives each x and y an error of up to `error`.
fn Label.rounded(self, error: F64, seed: u32) -> Label {
  var rng = random.new(seed), vertices = copy @mesh.vertices
  for edit vertex in vertices {
    vertex += vec3(2.0 * rng.float() - 1.0, 2.0 * rng.float() - 1.0, 0.0).scale(error)
  }

  Label { mesh: mesh_of(vertices, @mesh.faces), corners: @corners }
}

// Returns the plain map of a label that's 16 by 4.
fn Label.expect_just_scaled(self) -> FlatMap {
  map = flatten.onto(@mesh, :square, corners: @corners)
  for vertex, position in @mesh.vertices {
    expect (point(map, vertex) - vec2(position.x / 16.0, position.y / 4.0)).length() < 1e-4
  }

  map
}

const gaps = [1e-3, 1e-4, 1e-5, 1e-6, 1e-9, 1e-15, 0.0]

fn doubled_column(gap: F64) -> Label {
  grid([0.0, 1.0, 1.0 + gap, 16.0], [0.0, 1.0, 2.0, 3.0, 4.0])
}

test "a doubled column doesn't warp a label" (order: u16) {
  for gap in gaps {
    label = doubled_column(gap).in_order(order)
    map = label.expect_just_scaled()
    expect map.overall_stretch().is_near(1.458, 0.001)
    expect map.to_surface(vec2(0.5, 0.5)) is some(spot)
      and (spot.position - vec3(8.0, 2.0, 0.0)).length() < 0.002
    _ = even_beside_plain(label.mesh, :square, label.corners)
  }
}

test "nor do two seams that cross" (order: u16) {
  for gap in gaps {
    label = grid([0.0, 1.0, 1.0 + gap, 16.0], [0.0, 0.5, 0.5 + gap, 4.0])
    _ = label.in_order(order).expect_just_scaled()
  }
}

test "nor does one doubled vertex" (order: u16) {
  for gap in gaps {
    points = [(0.0, 0.0), (16.0, 0.0), (16.0, 4.0), (0.0, 4.0), (1.0, 2.0), (1.0 + gap, 2.0)]
    mesh = mesh_of(points.map(((x, y)) => vec3(x, y, 0.0)), [
      [0, 1, 5],
      [1, 2, 5],
      [2, 3, 5],
      [3, 4, 5],
      [3, 0, 4],
      [0, 5, 4],
    ])
    _ = Label { mesh, corners: [0, 1, 2, 3] }.in_order(order).expect_just_scaled()
  }
}

test "nor does rounding along a seam" (seed: u32, order: u16) {
  for error in [1e-14, 1e-6] {
    _ = doubled_column(0.0).rounded(error, seed).in_order(order).expect_just_scaled()
  }
}
