import flatten { Kind, Mesh, Outline, Topology }
import random
import vectors { Vec3, vec3 }
import ./answers { refusal_text }
import ./rules { expect_sound_plain }
import ./samples {
  comb, crumpled, joined, mesh_of, piled_up, revolved, sheet, star, torus_faces, tube, without_ears,
}

test "each refusal says what's wrong" {
  expect refusal_text(joined(torus_faces()[1..]), each(Outline.all))
    == "the mesh isn't a disk: it has 1 piece, 1 border, 1 handle"
  expect refusal_text(joined([[0, 1, 2], [0, 3, 2]]), :circle)
    == "faces 0 and 1 are wound in opposite directions"
  expect refusal_text(sheet(1, 1, (x, _) => vec3(x, 0.0, 0.0)), :circle) == "the patch has no area"
  expect refusal_text(joined([[0, 1, 2]]), :square)
    == "a border of three vertices can't reach the square's four corners"
  expect refusal_text(star(6), :square)
    == "the patch has 6 ears, and the square only fits four: call split_chords and then ask for the even map"
  expect refusal_text(revolved(6, 99, ring => (1.0, ring)), :circle) is some(text)
    and text.ends_with(
      " is squeezed too small for flat coordinates to hold: ask for the even map, or cut the patch shorter if that's what was refused"
    )
}

test "a patch whose vertices pile up isn't refused, unless it has no area" (
  picks: [u8; 25],
  outline: Outline,
) {
  mesh = piled_up(picks)
  vertices = mesh.vertices
  if mesh.faces.all(
    ([a, b, c]) => (vertices[b] - vertices[a]).cross(vertices[c] - vertices[a]).length() == 0.0
  ) {
    expect flatten.onto(mesh, outline) fails :no_area
    return
  }

  map = flatten.onto(mesh, outline)
  expect_sound_plain(mesh, map, outline)
  expect map.stretches().all(stretch => 0.0 <= stretch.least <= stretch.most < F64.infinity())
}

test "a patch whose vertices pile up gets the same map when it faces the other way" (
  picks: [u8; 25],
  outline: Outline,
) {
  expect_same_when_reflected(piled_up(picks), outline)
}

test "a patch that's one point but for two vertices gets the same map when it faces the other way" {
  var picks = [u8(0); 25]
  (picks[18], picks[19]) = (16, 1)
  expect_same_when_reflected(piled_up(picks), each(Outline.all))
}

fn expect_same_when_reflected(mesh: Mesh, outline: Outline) {
  map = flatten.onto(mesh, outline) catch :no_area { return }
  reflected = mesh_of(mesh.vertices.map(vertex => Vec3.zero() - vertex), mesh.faces)
  expect flatten.onto(reflected, outline).points() == map.points()
}

// Turns some of a disk's faces over. It has to be refused unless that's all of them or none, and
// the refusal has to name two neighbors of which just one was turned.
fn expect_winding_checked(disk: Mesh, is_turned: [Bool]) {
  var faces = copy disk.faces
  for index, edit face in faces {
    if is_turned[index] { face.swap(index % 3, (index + 1) % 3) }
  }

  mesh = mesh_of(disk.vertices, faces)
  if is_turned.all(turned => turned == is_turned[0]) {
    expect_sound_plain(mesh, flatten.onto(mesh, :circle), :circle)
    return
  }

  expect flatten.split_chords(mesh) fails :mixed_winding(_, _)
  for outline in Outline.all {
    expect flatten.onto(mesh, outline) fails :mixed_winding(one, other)
      and is_turned[one] != is_turned[other]
      and faces[one].count(vertex => faces[other].has(vertex)) == 2
  }
}

test "one face that's turned over is found wherever it is" {
  turned = each(0..50)
  expect_winding_checked(
    sheet(5, 5, (x, y) => vec3(x, y, x * y)),
    List.filled_by(50, face => face == turned),
  )
}

test "a disk is refused just when some of its faces are turned over and some aren't" (
  seed: u16,
  steps: u8,
  odds: u8,
) {
  disk = crumpled(seed, steps % 30)
  var rng = random.new(seed)
  chance = [0.0, 0.05, 0.5, 0.95, 1.0][odds % 5]
  expect_winding_checked(disk, disk.faces.map(_ => rng.float() < chance))
}

test "a flat comb with long teeth is too squeezed on the square, and still fits the circle" {
  (short, long) = (without_ears(comb(10, back_width: 10)), without_ears(comb(24, back_width: 10)))
  expect_sound_plain(short, flatten.onto(short, :square), :square)
  expect flatten.onto(long, :square) fails :folded(_)
  expect_sound_plain(long, flatten.onto(long, :circle), :circle)
}

test "an even map has the plain one's refusals, apart from folds" {
  mesh = each(
    joined(torus_faces()[1..]),
    joined([[0, 1, 2], [0, 3, 2]]),
    sheet(1, 1, (x, _) => vec3(x, 0.0, 0.0)),
    joined([[0, 1, 2]]),
    star(6),
  )
  outline = each(Outline.all)
  expect refusal_text(mesh, outline, :even) == refusal_text(mesh, outline)
}

test "both maps refuse a comb that still has its ears, and a finger with no tip" {
  kind = each(Kind.all)
  expect flatten.onto(comb(each(10, 24)), :square, kind) fails :too_many_ears(7)
  open = mesh_of(tube(8).vertices, tube(8).faces.filter(face => not face.has(0)))
  expect flatten.onto(open, each(Outline.all), kind) fails :not_a_disk(counts)
    and counts == Topology { pieces: 1, borders: 2, handles: 0 }
}
