import flatten { Face, Topology }
import random
import ./faces { all_sides, border_sides }
import ./model_counts { model_counts }
import ./samples { crumpled, grid_faces, joined, moebius_faces, torus_faces }

fn counts(faces: [Face]) -> Text { "{flatten.topology(joined(faces))}" }

test "familiar surfaces have their known counts" {
  expect counts([]) == "0 pieces, 0 borders, 0 handles"
  expect counts([[0, 1, 2]]) == "1 piece, 1 border, 0 handles"
  expect counts([[0, 1, 2], [3, 4, 5]]) == "2 pieces, 2 borders, 0 handles"
  expect counts([[0, 1, 2], [0, 3, 1], [1, 3, 2], [2, 3, 0]]) == "1 piece, 0 borders, 0 handles"
  expect counts(grid_faces(4, 2, (x, y) => 4 * y + x % 4)) == "1 piece, 2 borders, 0 handles"
  expect counts(torus_faces()) == "1 piece, 0 borders, 1 handle"
  expect counts(torus_faces()[1..]) == "1 piece, 1 border, 1 handle"
  expect counts(moebius_faces()) == "1 piece, 1 border, 0 handles, 1 twist"
  expect counts(projective_plane) == "1 piece, 0 borders, 0 handles, 1 twist"
}

test "a mesh that isn't a surface is counted as if it were cut apart" {
  expect counts([[0, 1, 2], [0, 3, 4]]) == "2 pieces, 2 borders, 0 handles, 1 pinched vertex"
  expect counts([[0, 1, 2], [1, 0, 3], [0, 1, 4]])
    == "3 pieces, 3 borders, 0 handles, 1 branching edge, 2 pinched vertices"

  // This strip's two ends touch at one vertex.
  expect counts(grid_faces(4, 1, (x, y) => (2 * x + y) % 9))
    == "1 piece, 1 border, 0 handles, 1 pinched vertex"
}

test "a face that's listed twice closes up, and a vertex that's unused is ignored" {
  expect counts([[0, 1, 2], each([0, 1, 2], [2, 1, 0])]) == "1 piece, 0 borders, 0 handles"
  expect flatten.topology(joined([[2, 5, 9]])).is_disk()
}

// Each change is made at faces that are far from the others, so its effect on the counts is known.
type Surgery = hole | handle | twisted_handle | cross_cap | fin | pinch
type Surgeries = List<Surgery> where it.size <= 4
data Sheet { surgeries: Surgeries, is_closed: Bool }
type Sheets = List<Sheet> where it.size <= 3

// Uses fewer than 120 vertices.
fn Sheet.faces(self, first_vertex: Int) -> List<Face> {
  var faces = grid_faces(13, 6, (x, y) => first_vertex + 14 * y + x)
  grid = copy faces
  if @is_closed {
    for (a, b) in border_sides(grid) { faces.push([b, a, first_vertex + 119]) }
  }

  for i, surgery in @surgeries {
    near = grid[2 * (13 + 3 * i + 1)]
    far = grid[2 * (4 * 13 + 3 * i + 1)]
    spare = first_vertex + 100 + 3 * i
    match surgery {
      :hole => faces.retain(face => face != near)
      :handle | :twisted_handle => {
        faces.retain(face => face != near and face != far)
        rims = [near, if surgery is :handle { [far[2], far[1], far[0]] } else { far }]
        faces.append(grid_faces(3, 1, (x, y) => rims[y][x % 3]))
      }
      :cross_cap => {
        faces.retain(face => face != near)
        six = [near[0], near[1], near[2], spare, spare + 1, spare + 2]
        for [a, b, c] in projective_plane[1..] { faces.push([six[a], six[b], six[c]]) }
      }
      :fin => faces.push([near[0], near[1], spare])
      :pinch => merge_vertex(edit faces, far[0], near[0])
    }
  }

  faces
}

const projective_plane: List<Face> = [
  [0, 1, 2],
  [0, 2, 3],
  [0, 3, 4],
  [0, 4, 5],
  [0, 5, 1],
  [1, 2, 4],
  [2, 3, 5],
  [3, 4, 1],
  [4, 5, 2],
  [5, 1, 3],
]

fn merge_vertex(edit faces: [Face], from: Int, to: Int) {
  for edit face in faces {
    if face.find(from) is some(corner) { face[corner] = to }
  }
}

fn Sheet.add_counts(self, edit counts: Topology) {
  counts.pieces += 1
  counts.borders += Int(not @is_closed)
  var twists = 0
  for surgery in @surgeries {
    match surgery {
      :hole => counts.borders += 1
      :handle => counts.handles += 1
      :twisted_handle => twists += 2
      :cross_cap => twists += 1
      :pinch => counts.pinched_vertices += 1

      // Cutting a fin off makes it a piece with a border, and leaves a slit in the sheet.
      :fin => {
        counts.pieces += 1
        counts.borders += 2
        counts.branching_edges += 1
        counts.pinched_vertices += 2
      }
    }
  }

  // Three twists are the same as a twist and a handle (Dyck's theorem).
  while twists > 2 {
    twists -= 2
    counts.handles += 1
  }

  counts.twists += twists
}

fn expect_known_counts(sheets: [Sheet], seed: u8) {
  var faces = List<Face>(), expected = Topology { pieces: 0, borders: 0, handles: 0 }
  for i, sheet in sheets {
    faces.append(sheet.faces(120 * i))
    sheet.add_counts(edit expected)
  }

  var rng = random.new(seed)
  rng.shuffle(edit faces)
  for edit face in faces { face.swap(0, rng.below(3)) }
  mesh = joined(faces)
  expect flatten.topology(mesh) == expected
  if expected != (Topology { pieces: 1, borders: 1, handles: 0 }) {
    expect flatten.onto(mesh, :circle) fails :not_a_disk(found) and found == expected
  }
}

test "the parts that were built in are counted however the faces are ordered and wound" (
  sheets: Sheets,
  seed: u8,
) {
  expect_known_counts(sheets, seed)
}

test "each mix of three parts on one piece is counted, whether it's open or closed" {
  surgeries: Surgeries = [each(Surgery.all), each(Surgery.all), each(Surgery.all)]
  expect_known_counts([Sheet { surgeries, is_closed: each(false, true) }], 0)
}

// The textbook's definition: a connected surface with a border, whose Euler characteristic is 1.
fn is_disk_by_definition(faces: [Face]) -> Bool {
  vertices = Set.of(faces.flat_map(face => copy face[..])).keys()
  var faces_at = Map<(Int, Int), Int>()
  for (a, b) in all_sides(faces) { faces_at.increment((min(a, b), max(a, b))) }

  faces_at.all((_, count) => count <= 2)
    and faces_at.any((_, count) => count == 1)
    and is_connected(faces)
    and vertices.all(vertex => is_connected(faces.filter(face => face.has(vertex))))
    and vertices.size - faces_at.size + faces.size == 1
}

fn is_connected(faces: [Face]) -> Bool {
  var reached: List<Face> = [faces[0]]
  for _ in faces {
    reached = faces.filter(face => reached.any(other => face.count(v => other.has(v)) >= 2))
  }

  reached.size == faces.size
}

fn possible_faces(vertices: Size) -> List<Face> {
  var faces = List<Face>()
  for c in 0..vertices {
    for b in 0..c {
      for a in 0..b { faces.push([a, b, c]) }
    }
  }

  faces
}

fn five_vertex_meshes() -> List<List<Face>> {
  possible = possible_faces(5)
  List.filled_by(1 << possible.size, choice => {
    var faces = List<Face>()
    for i, face in possible {
      if ((choice >> i) & 1) == 1 { faces.push(face) }
    }

    faces
  })
}

test "every mesh on five vertices is a disk just when the definition says so" {
  for faces in five_vertex_meshes() {
    expect flatten.topology(joined(faces)).is_disk() == is_disk_by_definition(faces)
  }
}

test "a generated mesh on seven vertices is a disk just when the definition says so" (
  picks: List<u8>,
) {
  possible = possible_faces(7)
  faces = picks.first_items(9).map(pick => possible[Int(pick) % possible.size])
  expect flatten.topology(joined(faces)).is_disk() == is_disk_by_definition(faces)
}

test "every mesh on five vertices has the counts that the model finds" {
  for faces in five_vertex_meshes() {
    expect flatten.topology(joined(faces)) == model_counts(faces)
  }
}

test "a heap of faces that may repeat, wound at random, has the counts that the model finds" (
  seed: u32,
  size: u8,
  spread: u8,
) {
  var rng = random.new(seed), vertices = List.filled_by(4 + spread % 6, vertex => vertex)
  faces = List.filled_by(size % 24, _ => {
    rng.shuffle(edit vertices)
    [vertices[0], vertices[1], vertices[2]]
  })

  expect flatten.topology(joined(faces)) == model_counts(faces)
}

// Gluing border edges together makes handles and twists, and gluing other edges makes branches.
fn tangled(seed: u16, steps: Size, merges: Size) -> List<Face> {
  var rng = random.new(seed), faces = copy crumpled(seed, steps, 0).faces
  for _ in 0..merges {
    var edges = all_sides(faces)
    rim = edges.filter(((a, b)) => faces.count(face => face.has(a) and face.has(b)) == 1)
    if rim.size > 0 and rng.below(4) > 0 { edges = rim }
    (a, b) = edges[rng.below(edges.size)]
    (c, d) = edges[rng.below(edges.size)]
    for (from, to) in if rng.below(3) == 0 { [(a, c), (b, d)] } else { [(a, d), (b, c)] } {
      if not faces.any(face => face.has(from) and face.has(to)) {
        merge_vertex(edit faces, from, to)
      }
    }
  }

  faces
}

test "a disk that has been glued to itself has the counts that the model finds" (
  seed: u16,
  steps: u8,
  merges: u8,
) {
  faces = tangled(seed, 10 + steps % 30, merges % 8)
  expect flatten.topology(joined(faces)) == model_counts(faces)
}

test "the sample disks that are glued to themselves have every kind of fault" {
  found = List.filled_by(100, seed => flatten.topology(joined(tangled(u16(seed), 30, 7))))
  expect found.any(counts => counts.pieces > 1) and found.any(counts => counts.handles > 0)
  expect found.any(counts => counts.twists > 0 and counts.branching_edges > 0)
  expect found.any(counts => counts.borders > counts.pieces and counts.pinched_vertices > 0)
}
