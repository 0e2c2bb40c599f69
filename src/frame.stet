// Moves and scales a patch to about unit size, so that its lengths and areas neither overflow nor
// underflow, whatever its units are.
import vectors { Vec3 }
import extra/space { Bounds }
import ./mesh { Mesh }

// A local length of 1 is 2^exponent in the mesh's units. Scaling by that doesn't round.
pub type Frame { origin: Vec3<F64>, exponent: Int }

pub fn Frame.around(mesh: Mesh) -> Frame {
  var box = Bounds<F64>.empty()
  for face in mesh.faces {
    for vertex in face { box = box.expand_to_point(mesh.vertices[vertex]) }
  }

  // With this origin no coordinate grows, so small details near zero keep their digits.
  origin = box.closest_point(Vec3.zero())
  reach = max((box.low - origin).max_abs_component(), (box.high - origin).max_abs_component())
  Frame { origin, exponent: reach.frexp().1 }
}

pub fn Frame.local(self, position: Vec3<F64>) -> Vec3<F64> {
  (position - @origin).map(x => @local_length(x))
}

pub fn Frame.mesh_position(self, local: Vec3<F64>) -> Vec3<F64> {
  @origin + local.map(x => @mesh_length(x))
}

pub fn Frame.mesh_length(self, local_length: F64) -> F64 { local_length.ldexp(@exponent) }

pub fn Frame.local_length(self, mesh_length: F64) -> F64 { mesh_length.ldexp(-@exponent) }
