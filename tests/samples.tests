// Meshes that the tests share.
import flatten { Face, Mesh }
import vectors { Vec3, vec3 }

pub fn mesh_of(vertices: [Vec3<F64>], faces: [Face]) -> Mesh {
  Mesh.new(vertices, faces) catch e { panic("a sample is malformed: {e}") }
}

// A mesh for tests that only care how its faces are joined.
pub fn joined(faces: [Face]) -> Mesh {
  size = 1 + (faces.flat_map(face => copy face[..]).max() else 0)
  mesh_of(List.filled_by(size, i => vec3(F64(i).cos(), F64(i).sin(), F64(i) / 10.0)), faces)
}

// The faces of a grid of cells, each cut in two. `vertex` numbers the corners of the cells.
pub fn grid_faces(columns: Size, rows: Size, vertex: fn(Int, Int) -> Int) -> List<Face> {
  var faces = List<Face>()
  for y in 0..rows {
    for x in 0..columns {
      faces.push([vertex(x, y), vertex(x + 1, y), vertex(x + 1, y + 1)])
      faces.push([vertex(x, y), vertex(x + 1, y + 1), vertex(x, y + 1)])
    }
  }

  faces
}

pub fn torus_faces() -> List<Face> { grid_faces(4, 4, (x, y) => y % 4 * 4 + x % 4) }

pub fn moebius_faces() -> List<Face> {
  grid_faces(4, 1, (x, y) => if x == 4 { 1 - y } else { 2 * x + y })
}
