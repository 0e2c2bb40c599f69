// Removes a disk's ears without changing its shape, so that it fits the square.
import ./disk { Disk }
import ./mesh { Face, Mesh }
import ./refusal { Refusal }

pub data Split {
  // The original vertices keep their indexes, and the new ones follow them.
  mesh: Mesh,
  // For each face of the new mesh, the index of the original face that it's a part of.
  original_faces: List<Int>,
}

pub fn split_chords(mesh: Mesh) -> Split fails Refusal {
  disk = Disk.of(mesh)
  var vertices = copy mesh.vertices, midpoints = Map<(Int, Int), Int>()
  for (one, other) in disk.chords() {
    (a, b) = (disk.border[one], disk.border[other])
    midpoints[(a, b)] = vertices.size
    midpoints[(b, a)] = vertices.size

    // Each end is halved first, since their sum could overflow.
    vertices.push(vertices[a].scale(0.5) + vertices[b].scale(0.5))
  }

  var faces = List<Face>(), original_faces = List<Int>()
  for index, face in mesh.faces {
    add_parts(face, midpoints, edit faces)
    original_faces.grow_to(faces.size, index)
  }

  split = Mesh.new(vertices, faces) catch e { panic("splitting made a malformed mesh: {e}") }
  Split { mesh: split, original_faces }
}

fn add_parts(face: Face, midpoints: Map<(Int, Int), Int>, edit parts: List<Face>) {
  for k in 0..3 {
    (a, b, c) = (face[k], face[(k + 1) % 3], face[(k + 2) % 3])
    middle = midpoints.get((a, b)) else continue

    // allow(may-not-terminate): each cut uses up one of the original face's three edges.
    add_parts([a, middle, c], midpoints, edit parts)
    add_parts([middle, b, c], midpoints, edit parts)
    return
  }

  parts.push(face)
}
