// Moves and scales a patch to about unit size, so that its lengths and areas neither overflow nor
// underflow, whatever its units are.
import vectors { Vec3, vec3 }
import extra/space { Bounds }
import ./mesh { Mesh }

pub type Frame {
  box: Bounds<F64>,
  origin: Vec3<F64>,
  // A local length of 1 is 2^exponent in the mesh's units. Scaling by that doesn't round.
  exponent: Int,
  // How far `mesh_position` can move a point by rounding it, as a local length. For a small patch
  // that's far from zero, this is much more than any rounding within the frame.
  pub readonly rounding: F64,
}

pub fn Frame.around(mesh: Mesh) -> Frame {
  var box = Bounds<F64>.empty()
  for face in mesh.faces {
    for vertex in face { box = box.expand_to_point(mesh.vertices[vertex]) }
  }

  origin = vec3(
    exact_origin(box.low.x, box.high.x),
    exact_origin(box.low.y, box.high.y),
    exact_origin(box.low.z, box.high.z),
  )

  reach = max((box.low - origin).max_abs_component(), (box.high - origin).max_abs_component())
  exponent = reach.frexp().1
  gaps = vec3(
    widest_gap(box.low.x, box.high.x),
    widest_gap(box.low.y, box.high.y),
    widest_gap(box.low.z, box.high.z),
  )

  Frame { box, origin, exponent, rounding: gaps.map(gap => gap.ldexp(-exponent)).length() }
}

// An origin that can be subtracted from any float from `low` to `high` without rounding. The end
// that's nearer zero can be if the other is at most twice as far. Otherwise zero is near enough.
fn exact_origin(low: F64, high: F64) -> F64 {
  nearest = 0.0.clamp(low, high)
  if high - low <= nearest.abs() { nearest } else { 0.0 }
}

// The widest gap between two neighboring floats from `low` to `high`, or 0 if there's just one.
fn widest_gap(low: F64, high: F64) -> F64 {
  max(low.nextafter(high) - low, high - high.nextafter(low))
}

pub fn Frame.local(self, position: Vec3<F64>) -> Vec3<F64> {
  // In a large frame the difference could overflow, and in a small one the scaled origin could.
  if @exponent > 0 {
    position.map(x => @local_length(x)) - @origin.map(x => @local_length(x))
  } else {
    (position - @origin).map(x => @local_length(x))
  }
}

// For a point of the patch. Rounding mustn't carry it out of the box, where it could overflow.
pub fn Frame.mesh_position(self, local: Vec3<F64>) -> Vec3<F64> {
  @box.closest_point(@origin + local.map(x => @mesh_length(x)))
}

pub fn Frame.mesh_length(self, local_length: F64) -> F64 { local_length.ldexp(@exponent) }

pub fn Frame.local_length(self, mesh_length: F64) -> F64 { mesh_length.ldexp(-@exponent) }
