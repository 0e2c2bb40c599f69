// Meshes that the tests share.
import flatten { Corners, Face, Mesh, Outline }
import math { tau }
import random
import vectors { Vec3, vec3 }
import ./faces { border_sides }

pub fn mesh_of(vertices: [Vec3<F64>], faces: [Face]) -> Mesh {
  Mesh.new(vertices, faces) catch e { panic("a sample is malformed: {e}") }
}

// A mesh for tests that only care how its faces are joined.
pub fn joined(faces: [Face]) -> Mesh {
  size = 1 + (faces.flat_map(face => copy face[..]).max() else 0)
  mesh_of(List.filled_by(size, i => vec3(F64(i).cos(), F64(i).sin(), F64(i) / 10.0)), faces)
}

// The faces of a grid of cells, each cut in two. `vertex` numbers the corners of the cells.
pub fn grid_faces(columns: Size, rows: Size, vertex: fn(Int, Int) -> Int) -> List<Face> {
  var faces = List<Face>()
  for y in 0..rows {
    for x in 0..columns {
      faces.push([vertex(x, y), vertex(x + 1, y), vertex(x + 1, y + 1)])
      faces.push([vertex(x, y), vertex(x + 1, y + 1), vertex(x, y + 1)])
    }
  }

  faces
}

pub fn torus_faces() -> List<Face> { grid_faces(4, 4, (x, y) => y % 4 * 4 + x % 4) }

pub fn moebius_faces() -> List<Face> {
  grid_faces(4, 1, (x, y) => if x == 4 { 1 - y } else { 2 * x + y })
}

// A grid whose corners are placed by `position`, which is given two numbers from 0 to 1.
pub fn sheet(columns: Size, rows: Size, position: fn(F64, F64) -> Vec3<F64>) -> Mesh {
  vertices = List.filled_by((columns + 1) * (rows + 1), i => {
    position(F64(i % (columns + 1)) / F64(columns), F64(i / (columns + 1)) / F64(rows))
  })

  mesh_of(vertices, grid_faces(columns, rows, (x, y) => y * (columns + 1) + x))
}

// A curved sheet of 32 faces. One has no area, since its first corner has moved `along` the
// opposite side, from 0 to 1. With `moves_last`, its last corner has moved there too.
pub fn sheet_with_collapsed_face(face: Int, along: F64, moves_last: Bool = false) -> Mesh {
  whole = sheet(4, 4, (x, y) => vec3(x, y, x * y))
  [a, b, c] = whole.faces[face]
  var vertices = copy whole.vertices
  vertices[a] = vertices[b].mix(vertices[c], along)
  if moves_last { vertices[c] = vertices[a] }
  mesh_of(vertices, whole.faces)
}

// Rings around vertex 0. `profile` gives a ring's radius and height, from its number.
pub fn revolved(spokes: Size, rings: Size, profile: fn(F64) -> (F64, F64)) -> Mesh {
  var vertices: List<Vec3<F64>> = [vec3(0.0, 0.0, profile(0.0).1)]
  for ring in 1..=rings {
    (radius, height) = profile(F64(ring))
    for spoke in 0..spokes {
      angle = tau * F64(spoke) / F64(spokes)
      vertices.push(vec3(radius * angle.cos(), radius * angle.sin(), height))
    }
  }

  var faces = grid_faces(rings - 1, spokes, (ring, spoke) => 1 + ring * spokes + spoke % spokes)
  for spoke in 0..spokes { faces.push([0, 1 + spoke, 1 + (spoke + 1) % spokes]) }
  mesh_of(vertices, faces)
}

// A disk that's grown at random from one face, with its vertices scattered through a cube. With
// higher odds of closing a gap, it has a shorter border and fewer ears.
pub fn crumpled(seed: u16, steps: Size, closing_odds: Size = 2) -> Mesh {
  var rng = random.new(seed)
  var faces: List<Face> = [[0, 1, 2]]
  var border: List<Int> = [0, 1, 2]
  var size = 3
  for _ in 0..steps {
    at = rng.below(border.size)
    (a, b, c) = (border[at], border[(at + 1) % border.size], border[(at + 2) % border.size])
    if rng.below(4) == 0 {
      [p, q, r] = faces.swap_remove(rng.below(faces.size))
      faces.extend([[p, q, size], [q, r, size], [r, p, size]])
      size += 1
    } else if rng.below(closing_odds + 1) > 0
        and not faces.any(face => face.has(a) and face.has(c)) {
      faces.push([c, b, a])
      border.retain(vertex => vertex != b)
    } else {
      faces.push([b, a, size])
      border.insert(at + 1, size)
      size += 1
    }
  }

  mesh_of(List.filled_by(size, _ => vec3(rng.float(), rng.float(), rng.float())), faces)
}

// A crumpled disk that fits the outline. For the square, its ears are split, and it gets another
// face if it had only three vertices on its border.
pub fn crumpled_for(outline: Outline, seed: u16, steps: Size) -> Mesh {
  var mesh = crumpled(seed, steps)
  if outline is :circle { return mesh }
  if border_sides(mesh.faces) is [(a, b), _, _] {
    mesh = mesh_of(mesh.vertices + [vec3(0.5, 0.5, 0.5)], mesh.faces + [[b, a, mesh.vertices.size]])
  }

  without_ears(mesh)
}

// A grid of 4 by 4 cells. With so few positions, many edges have no length and many faces have no
// area.
pub fn piled_up(picks: [u8; 25]) -> Mesh {
  vertices = picks.map(pick => vec3(F64(pick % 3), F64(pick / 3 % 3), F64(pick / 9 % 2)))
  mesh_of(vertices, grid_faces(4, 4, (x, y) => 5 * y + x))
}

// A wheel around vertex 0, with a face sticking out from each edge of its rim.
pub fn star(points: Size) -> Mesh {
  wheel = revolved(points, 1, ring => (ring, 0.0))
  var vertices = copy wheel.vertices, faces = copy wheel.faces
  for [_, a, b] in wheel.faces {
    faces.push([b, a, vertices.size])
    vertices.push(wheel.vertices[a] + wheel.vertices[b])
  }

  mesh_of(vertices, faces)
}

// A flat disk with no inner vertices, as drawing programs export one.
pub fn round_label(size: Size, faces: [Face]) -> Mesh {
  angles = List.filled_by(size, i => tau * F64(i) / F64(size))
  mesh_of(angles.map(angle => vec3(angle.cos(), angle.sin(), 0.0)), faces)
}

// README's pyramid, which has no base.
pub fn pyramid() -> Mesh {
  base = [(0.0, 0.0), (2.0, 0.0), (2.0, 2.0), (0.0, 2.0)].map(((x, y)) => vec3(x, y, 0.0))
  mesh_of(base + [vec3(1.0, 1.0, 1.0)], [[0, 1, 4], [1, 2, 4], [2, 3, 4], [3, 0, 4]])
}

// A flat patch of unit squares. `is_kept` is given a cell's lower left corner.
pub fn cells(columns: Size, rows: Size, is_kept: fn(Int, Int) -> Bool) -> Mesh {
  width = columns + 1
  faces = grid_faces(columns, rows, (x, y) => y * width + x)
  mesh_of(
    List.filled_by(width * (rows + 1), i => vec3(F64(i % width), F64(i / width), 0.0)),
    faces.filter(face => is_kept(face[0] % width, face[0] / width)),
  )
}

// The unit sphere, as far as 150 degrees from its pole.
pub fn head() -> Mesh {
  revolved(24, 15, ring => ((10.0 * ring).to_radians().sin(), (10.0 * ring).to_radians().cos()))
}

// A tube of radius 1, closed by a flat fan at z = 0. Its rings are half a unit apart, unless it's
// given another number of rows of faces.
pub fn tube(length: Size, spokes: Size = 16, rows: Size? = none) -> Mesh {
  count = rows else (2 * length)
  revolved(spokes, count + 1, ring => (1.0, max(ring - 1.0, 0.0) * F64(length) / F64(count)))
}

// A back that's 22 cells long, with six teeth that are 2 cells wide.
pub fn comb(tooth_length: Size, back_width: Size = 2) -> Mesh {
  cells(22, back_width + tooth_length, (x, y) => y < back_width or x % 4 < 2)
}

// The cells whose centers are inside a circle.
pub fn jagged(radius: Size) -> Mesh {
  middle = F64(radius) - 0.5
  cells(2 * radius, 2 * radius, (x, y) => (F64(x) - middle).hypot(F64(y) - middle) < F64(radius))
}

pub fn without_ears(mesh: Mesh) -> Mesh {
  split = flatten.split_chords(mesh) catch e { panic("a sample isn't a disk: {e}") }
  split.mesh
}

// A patch with its vertices, its faces and their corners in another order. `indexes` has the new
// index of each of the original's vertices.
pub data Shuffled { mesh: Mesh, indexes: List<Int> }

// The mesh as it is for order 0, and otherwise shuffled, with the same positions.
pub fn shuffled(mesh: Mesh, order: u16) -> Shuffled {
  if order != 0 { return shuffle_and_scale(mesh, order, decades: 0.0) }
  Shuffled { mesh, indexes: List.filled_by(mesh.vertices.size, vertex => vertex) }
}

// The new indexes of four of the original's vertices.
pub fn Shuffled.corners(self, original: Corners) -> Corners {
  [a, b, c, d] = original
  [@indexes[a], @indexes[b], @indexes[c], @indexes[d]]
}

// The same patch in another order, and in units that differ by up to 100 powers of ten.
pub fn relisted(mesh: Mesh, seed: u16) -> Mesh {
  shuffle_and_scale(mesh, seed, decades: 100.0).mesh
}

fn shuffle_and_scale(mesh: Mesh, seed: u16, decades: F64) -> Shuffled {
  var rng = random.new(seed), indexes = List.filled_by(mesh.vertices.size, vertex => vertex)
  rng.shuffle(edit indexes)
  unit = 10.0.pow(2.0 * decades * rng.float() - decades)
  var vertices = copy mesh.vertices, faces = copy mesh.faces
  for vertex, index in indexes { vertices[index] = mesh.vertices[vertex].scale(unit) }
  for edit face in faces {
    k = rng.below(3)
    face = [indexes[face[k]], indexes[face[(k + 1) % 3]], indexes[face[(k + 2) % 3]]]
  }

  rng.shuffle(edit faces)
  Shuffled { mesh: mesh_of(vertices, faces), indexes }
}
