import flatten { Face, Mesh }
import vectors { Vec3, vec3 }
import ./rules { expect_sound_plain }
import ./samples { crumpled, joined, mesh_of, revolved, star }

fn area_vector(mesh: Mesh, face: Face) -> Vec3<F64> {
  [a, b, c] = face
  (mesh.vertices[b] - mesh.vertices[a]).cross(mesh.vertices[c] - mesh.vertices[a])
}

test "a star with too many ears fits the square once it's split" {
  split = flatten.split_chords(star(40))
  expect split.mesh.vertices.size == 81 + 40 and split.mesh.faces.size == 160
  expect_sound_plain(split.mesh, flatten.onto(split.mesh, :square), :square)
}

test "a mesh with no chords is left alone" {
  mesh = revolved(5, 2, ring => (ring, 0.0))
  expect flatten.split_chords(mesh).mesh.faces == mesh.faces
}

test "a patch with no area is still split" {
  line = List.filled_by(4, x => vec3(F64(x), 0.0, 0.0))
  split = flatten.split_chords(mesh_of(line, [[0, 1, 2], [0, 2, 3]]))
  expect split.mesh.vertices == line + [vec3(1.0, 0.0, 0.0)]
  expect split.mesh.faces == [[2, 4, 1], [4, 0, 1], [0, 4, 3], [4, 2, 3]]
  expect split.original_faces == [0, 0, 1, 1]
}

test "a mesh that isn't a disk isn't split, and is refused with its counts" {
  expect flatten.split_chords(joined([[0, 1, 2], [0, 3, 4]])) fails refusal
    and "{refusal}"
      == "the mesh isn't a disk: it has 2 pieces, 2 borders, 0 handles, 1 pinched vertex"
}

test "a split mesh has the same shape, and fits the square" (seed: u16, steps: u8, odds: u8) {
  mesh = crumpled(seed, steps % 30, odds % 3)
  split = flatten.split_chords(mesh)
  expect split.mesh.vertices[..mesh.vertices.size] == mesh.vertices

  var uncovered = mesh.faces.map(face => area_vector(mesh, face))
  for part, face in split.mesh.faces {
    uncovered[split.original_faces[part]] -= area_vector(split.mesh, face)
  }

  expect uncovered.all(area => area.length() < 1e-14)

  if flatten.onto(mesh, :circle).border().size == 3 {
    expect flatten.onto(split.mesh, :square) fails :three_vertex_border
  } else {
    expect_sound_plain(split.mesh, flatten.onto(split.mesh, :square), :square)
  }
}
