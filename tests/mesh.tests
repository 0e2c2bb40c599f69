import flatten { Mesh, MeshError }
import vectors { Vec3, vec3 }

fn three_points() -> List<Vec3<F64>> {
  [vec3(0.0, 0.0, 0.0), vec3(1.0, 0.0, 0.0), vec3(0.0, 1.0, 0.0)]
}

test "a mesh keeps what it's given" {
  mesh = Mesh.new(three_points(), [[0, 1, 2]])
  expect mesh.vertices == three_points() and mesh.faces == [[0, 1, 2]]
}

test "an error names what's at fault" {
  expect "{MeshError.not_finite(2)}" == "vertex 2 has a coordinate that isn't finite"
  expect "{MeshError.missing_vertex(1)}" == "face 1 names a vertex that doesn't exist"
  expect "{MeshError.repeated_vertex(0)}" == "face 0 names the same vertex twice"
}

test "a coordinate has to be finite" {
  var points = three_points()
  points[2].z = each(F64.nan(), F64.infinity(), -F64.infinity())
  expect Mesh.new(points, [[0, 1, 2]]) fails :not_finite(2)
}

test "a face has to name three different vertices that exist" {
  expect Mesh.new(three_points(), [[0, 1, 2], [0, each(-1, 3), 2]]) fails :missing_vertex(1)
  expect Mesh.new(three_points(), [each([0, 0, 1], [0, 1, 1], [1, 0, 1])]) fails :repeated_vertex(0)
}
