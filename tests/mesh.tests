import flatten { Kind, Mesh, MeshError, Outline }
import vectors { Vec3, vec3 }
import ./samples { pyramid }

fn three_points() -> List<Vec3<F64>> {
  [vec3(0.0, 0.0, 0.0), vec3(1.0, 0.0, 0.0), vec3(0.0, 1.0, 0.0)]
}

test "a mesh keeps what it's given" {
  mesh = Mesh.new(three_points(), [[0, 1, 2]])
  expect mesh.vertices == three_points() and mesh.faces == [[0, 1, 2]]
}

test "an error names what's at fault" {
  expect "{MeshError.not_finite(2)}" == "vertex 2 has a coordinate that isn't finite"
  expect "{MeshError.missing_vertex(1)}" == "face 1 names a vertex that doesn't exist"
  expect "{MeshError.repeated_vertex(0)}" == "face 0 names the same vertex twice"
}

test "a coordinate has to be finite" {
  var points = three_points()
  points[2].z = each(F64.nan(), F64.infinity(), -F64.infinity())
  expect Mesh.new(points, [[0, 1, 2]]) fails :not_finite(2)
}

test "a face has to name three different vertices that exist" {
  expect Mesh.new(three_points(), [[0, 1, 2], [0, each(-1, 3), 2]]) fails :missing_vertex(1)
  expect Mesh.new(three_points(), [each([0, 0, 1], [0, 1, 1], [1, 0, 1])]) fails :repeated_vertex(0)
}

test "of several faults, a coordinate's is reported, and then the first face's" {
  expect Mesh.new(three_points(), [[0, 0, 9]]) fails :missing_vertex(0)
  expect Mesh.new(three_points(), [[0, 1, 2], [1, 1, 2], [0, 1, 9]]) fails :repeated_vertex(1)
  expect Mesh.new(three_points() + [vec3(0.0, F64.nan(), 0.0)], [[0, 0, 9]]) fails :not_finite(3)
}

test "a far vertex that no face uses makes no difference to a map" {
  (outline, kind, far) = (each(Outline.all), each(Kind.all), vec3(1e300, 0.0, 0.0))
  without = flatten.onto(pyramid(), outline, kind)
  map = flatten.onto(Mesh.new(pyramid().vertices + [far], pyramid().faces), outline, kind)
  expect map.points()[5] is none and map.points()[..5] == without.points()
  expect map.stretches() == without.stretches()
  expect map.to_flat(vec3(1.0, 1.0, 1.0), within: 0.0) is not none
  expect map.to_flat(far, within: 1.0) is none
}
