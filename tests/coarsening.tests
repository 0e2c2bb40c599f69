import flatten { Mesh }
import ../src/coarsening { Level }
import ./faces { border_of }
import ./samples { crumpled, mesh_of, revolved, tube }

fn checked_levels(mesh: Mesh) -> List<Level> {
  border = border_of(mesh.faces)
  is_inner = List.filled_by(mesh.vertices.size, vertex => not border.has(vertex))
  levels = coarsening.levels(mesh.faces, is_inner, mesh.vertices)
  expect levels[0].faces == mesh.faces
  for number, level in levels {
    coarse = mesh_of(mesh.vertices, level.faces)
    expect flatten.topology(coarse).is_disk() and border_of(coarse.faces) == border
    merged = Set.of(level.merges.map(merge => merge.vertex))
    expect level.faces.all(face => face.count(vertex => merged.has(vertex)) <= 1)
    match levels.get(number + 1) {
      some(next) => expect next.faces.size == level.faces.size - 2 * merged.size
      none => expect level.faces.all(face => face.count(vertex => is_inner[vertex]) <= 1)
    }
  }

  levels
}

test "each level is a disk with the same border" (seed: u16, steps: u8, odds: u8) {
  _ = checked_levels(crumpled(seed, steps % 100, odds % 4))
}

test "a tube, and a cone whose tip has the shortest edges, take few levels" {
  cone = revolved(300, 2, ring => (ring, ring))
  zigzag = List.filled_by(cone.vertices.size, i => cone.vertices[i].scale(F64(i * (i % 2 * 2 - 1))))
  expect checked_levels(each(tube(100, 3), mesh_of(zigzag, cone.faces))).size <= 30
}
