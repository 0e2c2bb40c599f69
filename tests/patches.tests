// Patches of many shapes, sizes and places, and points on them, for lookups.tests and
// round_trips.tests.
import flatten { FlatMap, Mesh, Outline }
import random
import vectors { Vec2, Vec3, vec3 }
import extra/space/shapes
import ./samples { crumpled_for, mesh_of, piled_up, revolved, sheet }

pub type Shape = hill | crumple | pile | sock

pub table Place | unit: F64 | x: F64    | y: F64      | z: F64 {
  origin        | 1.0       | 0.0       | 0.0         | 0.0
  nearby        | 0.3       | -7.1      | 0.1         | 2.9
  survey        | 1.0       | 500_000.0 | 5_000_000.0 | 300.0
  remote        | 1.0       | -1e12     | 3.0         | 1e9
  tiny          | 1e-100    | 0.0       | -1e-95      | 0.0
  huge          | 1e100     | 1e107     | 0.0         | -1e100
}

pub data Patch { shape: Shape, place: Place, outline: Outline, seed: u16 }

pub fn Patch.mesh(self) -> Mesh {
  var rng = random.new(@seed), picks = [u8(0); 25]
  for edit pick in picks { pick = u8(rng.below(18)) }
  length = 30.0 * rng.float()
  mesh = match @shape {
    :hill => sheet(6, 6, (x, y) => vec3(x, y, 0.3 * (3.0 * x + length).sin() * (2.0 * y).cos()))
    :crumple => crumpled_for(@outline, @seed, rng.below(30))
    :pile => piled_up(picks)
    :sock => revolved(6, 30, ring => (1.0, length * ring / 40.0))
  }

  offset = vec3(@place.x, @place.y, @place.z)
  mesh_of(mesh.vertices.map(vertex => offset + vertex.scale(@place.unit)), mesh.faces)
}

pub fn surveyed_hill() -> Mesh {
  sheet(8, 8, (x, y) => vec3(500_000.0 + x, 5_000_000.0 + y, 300.0 + x * x - y * y))
}

// The errors that rule 5 of NOTES.md allows in a flat point, and in a position.
pub const flat_rounding = 1e-15

pub fn rounding(mesh: Mesh) -> F64 {
  2e-15 * (mesh.vertices.map(vertex => vertex.max_abs_component()).max() else 0.0)
}

// Often on an edge or at a corner, where a lookup has a choice of faces.
pub fn some_weights(edit rng: random.Rng) -> [F64; 3] {
  s = [0.0, rng.float(), rng.float()][rng.below(3)]
  t = [0.0, rng.float(), rng.float()][rng.below(3)]
  var weights = [(1.0 - s) * (1.0 - t), s * (1.0 - t), t]
  rng.shuffle(edit weights)
  weights
}

pub fn flat_at(map: FlatMap, face: Int, weights: [F64; 3]) -> Vec2<F64> {
  [a, b, c] = map.triangle(face)
  a + ((b - a).scale(weights[1]) + (c - a).scale(weights[2]))
}

pub fn position_at(mesh: Mesh, face: Int, weights: [F64; 3]) -> Vec3<F64> {
  [a, b, c] = mesh.faces[face].map(vertex => mesh.vertices[vertex]) else panic("not a triangle")
  a + ((b - a).scale(weights[1]) + (c - a).scale(weights[2]))
}

pub fn distance_to_edge(flat: Vec2<F64>, from: Vec2<F64>, to: Vec2<F64>) -> F64 {
  along = (flat - from).dot(to - from) / (to - from).length_squared()
  (flat - from - (to - from).scale(along.clamp(0.0, 1.0))).length()
}
