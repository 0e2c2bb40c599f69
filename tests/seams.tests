// Labels whose vertices nearly or exactly coincide, as cutting and stitching leave them.
import flatten { Corners, Face, FlatMap, Kind, Mesh }
import random
import vectors { vec2, vec3 }
import ./answers { corners_of, point }
import ./rules { even_beside_plain, expect_sound_plain }
import ./samples { grid_faces, mesh_of, revolved, sheet, shuffled }

// A rectangle at z = 0, with its own corners counterclockwise from (0, 0).
data Label { mesh: Mesh, corners: Corners }

fn grid(columns: [F64], rows: [F64]) -> Label {
  vertices = rows.flat_map(y => columns.map(x => vec3(x, y, 0.0)))
  faces = grid_faces(columns.size - 1, rows.size - 1, (x, y) => y * columns.size + x)
  Label {
    mesh: mesh_of(vertices, faces),
    corners: [0, columns.size - 1, vertices.size - 1, vertices.size - columns.size],
  }
}

fn Label.shuffled(self, order: u16) -> Label {
  listing = shuffled(@mesh, order)
  Label { mesh: listing.mesh, corners: listing.corners(@corners) }
}

// Gives each x and y an error of up to `error`, and each z one of up to `lift`.
fn Label.rounded(self, error: F64, seed: u32, lift: F64 = 0.0) -> Label {
  var rng = random.new(seed), vertices = copy @mesh.vertices
  for edit vertex in vertices {
    vertex += vec3(2.0 * rng.float() - 1.0, 2.0 * rng.float() - 1.0, 0.0).scale(error)
  }

  for edit vertex in vertices { vertex.z += (2.0 * rng.float() - 1.0) * lift }
  Label { mesh: mesh_of(vertices, @mesh.faces), corners: @corners }
}

// Returns the plain map of a label that's 16 by 4.
fn Label.expect_just_scaled(self) -> FlatMap {
  map = flatten.onto(@mesh, :square, corners: @corners)
  for vertex, position in @mesh.vertices {
    expect (point(map, vertex) - vec2(position.x / 16.0, position.y / 4.0)).length() < 1e-4
  }

  map
}

const gaps = [1e-3, 1e-4, 1e-5, 1e-6, 1e-9, 1e-15, 0.0]

fn doubled_column(gap: F64) -> Label {
  grid([0.0, 1.0, 1.0 + gap, 16.0], [0.0, 1.0, 2.0, 3.0, 4.0])
}

test "a doubled column doesn't warp a label" (order: u16) {
  for gap in gaps {
    label = doubled_column(gap).shuffled(order)
    map = label.expect_just_scaled()
    expect map.overall_stretch().is_near(1.458, 0.001)
    expect map.to_surface(vec2(0.5, 0.5)) is some(spot)
      and (spot.position - vec3(8.0, 2.0, 0.0)).length() < 0.002
    _ = even_beside_plain(label.mesh, :square, label.corners)
  }
}

test "two seams that cross don't warp a label" (order: u16) {
  for gap in gaps {
    label = grid([0.0, 1.0, 1.0 + gap, 16.0], [0.0, 0.5, 0.5 + gap, 4.0])
    _ = label.shuffled(order).expect_just_scaled()
  }
}

test "a doubled vertex doesn't warp a label" (order: u16) {
  for gap in gaps {
    points = [(0.0, 0.0), (16.0, 0.0), (16.0, 4.0), (0.0, 4.0), (1.0, 2.0), (1.0 + gap, 2.0)]
    mesh = mesh_of(points.map(((x, y)) => vec3(x, y, 0.0)), [
      [0, 1, 5],
      [1, 2, 5],
      [2, 3, 5],
      [3, 4, 5],
      [3, 0, 4],
      [0, 5, 4],
    ])
    _ = Label { mesh, corners: [0, 1, 2, 3] }.shuffled(order).expect_just_scaled()
  }
}

test "rounding along a seam doesn't warp a label" (seed: u32, order: u16) {
  for error in [1e-14, 1e-6] {
    _ = doubled_column(0.0).rounded(error, seed).shuffled(order).expect_just_scaled()
  }
}

test "a rectangle with a repeated column of vertices is just scaled" {
  mesh = sheet(5, 4, (x, y) => vec3(5.0 * x - F64(Int(x > 0.5)), y, 0.0))
  map = flatten.onto(mesh, :square)
  for vertex, position in mesh.vertices {
    // The edges with no length take up a few millionths of their sides.
    expect (point(map, vertex) - vec2(position.x / 4.0, position.y)).length() < 1e-5
  }
}

test "a seam on a fold doesn't warp a label" {
  flat = grid([0.0, 2.0, 8.0, 8.0 + each(0.0, 1e-9, 1e-6), 16.0], [0.0, 1.0, 4.0]).mesh
  folded = flat.vertices.map(at => vec3(min(at.x, 8.0), at.y, max(at.x - 8.0, 0.0)))
  map = flatten.onto(mesh_of(folded, flat.faces), :square, corners: [0, 4, 14, 10])
  for vertex, position in flat.vertices {
    expect (point(map, vertex) - vec2(position.x / 16.0, position.y / 4.0)).length() < 1e-5
  }

  expect map.overall_stretch().is_near(1.458, 0.001)
}

// A seam's width, from 0.003 down to less than floats can show, or none at all.
fn any_gap(edit rng: random.Rng) -> F64 {
  if rng.below(3) == 0 { 0.0 } else { 10.0.pow(-2.5 - 14.0 * rng.float()) }
}

// Uneven lines from 0 to `length`. Each may be doubled or tripled, even at the ends.
fn seamed_lines(length: F64, edit rng: random.Rng) -> List<F64> {
  cells = 2 + rng.below(2)
  var lines = List<F64>()
  for i in 0..=cells {
    shift = if 0 < i < cells { 0.8 * rng.float() - 0.4 } else { 0.0 }
    var line = length * ((F64(i) + shift) / F64(cells))
    for _ in 0..=rng.below(3) {
      lines.push(line)
      line += any_gap(edit rng) * if i < cells { 1.0 } else { -1.0 }
    }
  }

  lines.sorted()
}

// A seam runs along whole lines of a grid, or is a stray vertex beside another, or on an edge.
type Seams = lines | doubled_vertices | t_junctions

// A label that's 4 high.
fn seamed(seams: Seams, seed: u32, width: F64 = 16.0) -> Label {
  var rng = random.new(seed)
  if seams is :lines {
    return grid(seamed_lines(width, edit rng), seamed_lines(4.0, edit rng))
  }

  whole = grid([0.0, 0.1 * width, 0.7 * width, width], [0.0, 0.5, 3.0, 4.0])
  var vertices = copy whole.mesh.vertices, faces = List<Face>(), has_stray = Set<Int>()
  for face in whole.mesh.faces {
    k = rng.below(3)
    [a, b, c] = [face[k], face[(k + 1) % 3], face[(k + 2) % 3]]
    if rng.below(2) == 0 or not has_stray.add(a) {
      faces.push(face)
      continue
    }

    (corner, edge) = (vertices[a], vertices[b].mix(vertices[c], 0.1 + 0.8 * rng.float()))
    share = any_gap(edit rng)
    stray = vertices.size
    vertices.push(
      if seams is :t_junctions { edge.mix(corner, share) } else { corner.mix(edge, share) }
    )
    faces.extend([[a, b, stray], [b, c, stray], [c, a, stray]])
  }

  Label { mesh: mesh_of(vertices, faces), corners: whole.corners }
}

// No error, or one from 1e-6 down to less than floats can show.
fn any_error(pick: u8) -> F64 {
  if pick % 12 == 0 { 0.0 } else { 1e-5 / 10.0.powi(pick % 12) }
}

test "a flat label is just scaled, whatever its seams" (
  seams: Seams,
  seed: u32,
  order: u16,
  error: u8,
) {
  _ = seamed(seams, seed).rounded(any_error(error), seed).shuffled(order).expect_just_scaled()
}

test "a label is just scaled where rounding flips a sliver, or tangles some knots and not others" {
  _ = seamed(:doubled_vertices, 2206001152).rounded(1e-6, 2206001152).expect_just_scaled()
  _ = seamed(:lines, 1277416887).rounded(1e-7, 1277416887).shuffled(404).expect_just_scaled()
}

fn Label.expect_own_corners(self) {
  for kind in Kind.all {
    expect corners_of(flatten.onto(@mesh, :square, kind)).sorted() == @corners.sorted()
  }
}

fn stitched() -> Label {
  grid([0.0, 2.0, 4.0, 6.0, 6.0, 8.0, 10.0, 12.0, 14.0, 16.0], [0.0, 2.0, 4.0])
}

test "a rounding error on its side doesn't cost a label a corner" (order: u16) {
  var vertices = copy stitched().mesh.vertices
  vertices[4].y = 1e-15
  label = Label { mesh: mesh_of(vertices, stitched().mesh.faces), corners: [0, 9, 29, 20] }
  label.shuffled(order).expect_own_corners()
}

test "rounding errors all over a label don't cost it a corner" (seed: u32, order: u16) {
  for error in [1e-14, 1e-6] {
    stitched().rounded(error, seed).shuffled(order).expect_own_corners()
  }
}

test "any rectangle keeps its corners, with errors of up to a millionth of its shorter side" (
  seams: Seams,
  seed: u32,
  order: u16,
  pick: u8,
  shape: u8,
) {
  width = [0.04, 4.0, 16.0, 400.0][shape % 4]
  error = any_error(pick) * min(width, 4.0)
  exact = seamed(seams, seed, width).shuffled(order)
  chosen = corners_of(flatten.onto(exact.rounded(error, seed, lift: error).mesh, :square))

  // Of the vertices at a corner, the errors may bring any to the front.
  at = exact.mesh.vertices
  for own in exact.corners {
    expect chosen.any(vertex => (at[vertex] - at[own]).length() <= 16.0 * error)
  }
}

test "a long rectangle keeps its corners if one chord makes both ears and cuts a corner's knot" (
  seed: u32,
) {
  // The lower right cell is cut the other way, so the only chord is at the upper left.
  whole = grid([0.0, 0.0, 2000.0, 4000.0], [0.0, 2.0, 4.0, 4.0])
  faces = whole.mesh.faces.filter(face => face[0] != 2) + [[2, 3, 6], [3, 7, 6]]
  label = Label { mesh: mesh_of(whole.mesh.vertices, faces), corners: whole.corners }
  map = flatten.onto(label.rounded(4e-6, seed).mesh, :square)
  chosen = corners_of(map).map(vertex => whole.mesh.vertices[vertex])
  expect label.corners.all(own => chosen.has(whole.mesh.vertices[own]))
}

test "a rectangle keeps its corners if a seam on its side is an ear that reaches a corner's knot" (
  seed: u32,
) {
  // Vertex 6 is the other one at (0, 0), and the chord runs from there to vertex 2.
  xs = [0.0, 10.0, 12.0, 16.0, 16.0, 0.0, 0.0, 5.0, 8.0]
  ys = [0.0, 0.0, 0.0, 0.0, 4.0, 4.0, 0.0, 0.0, 2.0]
  ear: List<Face> = [[6, 0, 7], [0, 1, 7], [1, 2, 7], [2, 6, 7]]
  mesh = mesh_of(
    List.filled_by(9, i => vec3(xs[i], ys[i], 0.0)),
    ear + [[6, 2, 8], [2, 3, 8], [3, 4, 8], [4, 5, 8], [5, 6, 8]],
  )

  Label { mesh, corners: [0, 3, 4, 5] }.rounded(4e-6, seed).expect_own_corners()
}

// Lines of a grid from 0 to 1, unevenly spaced, some of which are repeated many times.
fn grid_lines(edit rng: random.Rng) -> List<F64> {
  var lines = List<F64>()
  for line in [0.0, 0.1 + 0.3 * rng.float(), 0.6 + 0.3 * rng.float(), 1.0] {
    lines.grow_by([1, 1, 1, 2, 3, 9][rng.below(6)], line)
  }

  lines
}

test "a rectangle keeps its own corners, whichever of its edges have no length" (seed: u32) {
  var rng = random.new(seed)
  (xs, ys) = (grid_lines(edit rng), grid_lines(edit rng))
  length = [0.01, 1.0, 3.0, 100.0][rng.below(4)]
  var vertices = ys.flat_map(y => xs.map(x => vec3(length * x, y, 0.0)))

  // An inner vertex may move onto a neighbor too.
  moved = (1 + rng.below(ys.size - 2)) * xs.size + 1 + rng.below(xs.size - 2)
  step = [0, 1, xs.size, xs.size + 1][rng.below(4)] * [1, -1][rng.below(2)]
  vertices[moved] = vertices[moved + step]

  mesh = mesh_of(vertices, grid_faces(xs.size - 1, ys.size - 1, (x, y) => y * xs.size + x))
  map = flatten.onto(mesh, :square)
  corners = corners_of(map).map(vertex => (vertices[vertex].x, vertices[vertex].y))
  expect [(0.0, 0.0), (length, 0.0), (length, 1.0), (0.0, 1.0)].all(own => corners.has(own))
}

test "fine detail isn't taken for a seam, however small it is" {
  mesh = revolved(8, 30, ring => (2.0.pow(ring), 2.0.pow(ring - 2.0)))
  expect_sound_plain(mesh, flatten.onto(mesh, :circle), :circle)
}
