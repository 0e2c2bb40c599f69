// A mesh's sides and border, worked out from its faces and without the package's help.
import flatten { Face }

pub fn sides(face: Face) -> List<(Int, Int)> {
  [(face[0], face[1]), (face[1], face[2]), (face[2], face[0])]
}

pub fn all_sides(faces: [Face]) -> List<(Int, Int)> { faces.flat_map(face => sides(face)) }

// The sides that no face runs back along.
pub fn border_sides(faces: [Face]) -> List<(Int, Int)> {
  all = Set.of(all_sides(faces))
  all.keys().filter(((a, b)) => not all.has((b, a)))
}

// A disk's border, in the order that its faces run, from the vertex with the lowest index.
pub fn border_of(faces: [Face]) -> List<Int> {
  next = Map.of_pairs(border_sides(faces))
  var vertex = next.keys().min() else panic("no border"), border = Set<Int>()
  while border.add(vertex) { vertex = next.get(vertex) else panic("the border is broken") }
  border.keys()
}
