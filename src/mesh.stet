// A triangle mesh whose numbers have been checked, though its shape hasn't.
import vectors { Vec3 }

// The indexes of three vertices, counterclockwise as seen from the front.
pub type Face = [Int; 3]

pub fn at_corners<T>(face: Face, value_at: fn(Int) -> T) -> [T; 3] {
  [value_at(face[0]), value_at(face[1]), value_at(face[2])]
}

pub type Mesh { pub readonly vertices: List<Vec3<F64>>, pub readonly faces: List<Face> }
  claim is_well_formed(@vertices, @faces)

// Each case holds the index of the vertex or the face that's at fault.
pub type MeshError = not_finite(Int) | missing_vertex(Int) | repeated_vertex(Int)

pub MeshError is Shown {
  fn text(self) -> Text {
    match self {
      :not_finite(vertex) => "vertex {vertex} has a coordinate that isn't finite"
      :missing_vertex(face) => "face {face} names a vertex that doesn't exist"
      :repeated_vertex(face) => "face {face} names the same vertex twice"
    }
  }
}

pub fn Mesh.new(take vertices: List<Vec3<F64>>, take faces: List<Face>) -> Mesh fails MeshError {
  claim succeeds == is_well_formed(old vertices, old faces)
  claim if succeeds {
    identical(result.vertices, old vertices) and result.faces == old faces
  }

  if vertices.find_where(vertex => not vertex.is_finite()) is some(index) {
    fail :not_finite(index)
  }

  for index, face in faces {
    if face.any(vertex => not (0 <= vertex < vertices.size)) { fail :missing_vertex(index) }
    [a, b, c] = face
    if a == b or b == c or c == a { fail :repeated_vertex(index) }
  }

  Mesh { vertices, faces }
}

pub spec fn is_well_formed(vertices: [Vec3<F64>], faces: [Face]) -> Bool {
  (every vertex in vertices { vertex.is_finite() }) and every face in faces {
    (every vertex in face { 0 <= vertex < vertices.size }) and has_three_vertices(face)
  }
}

pub spec fn has_three_vertices(face: Face) -> Bool {
  face[0] != face[1] and face[1] != face[2] and face[2] != face[0]
}

pub spec fn runs_along(face: Face, from: Int, to: Int) -> Bool {
  (face[0], face[1]) == (from, to)
    or (face[1], face[2]) == (from, to)
    or (face[2], face[0]) == (from, to)
}
