import random

test "a frame keeps a patch's shape exactly, at about unit size" (seed: u32, exponent: i8) {
  var rng = random.new(seed)

  // On each axis, the patch may straddle zero, be near it or be far from it.
  offset = vec3(0.0, 0.0, 0.0).map(_ => (rng.float() - 0.5) * [1.0, 6.0, 1e9][rng.below(3)])
  vertices = List.filled_by(3, _ => {
    (offset + vec3(rng.float(), rng.float(), rng.float())).scale(0.7.ldexp(7 * Int(exponent)))
  })

  frame = Frame.around(Mesh.new(vertices, [[0, 1, 2]]))
  var width = 0.0
  for from in vertices {
    expect frame.mesh_position(frame.local(from)) == from
    expect frame.local(from).max_abs_component() < 1.0
    for to in vertices {
      edge = frame.local(to) - frame.local(from)
      expect edge.map(x => frame.mesh_length(x)) == to - from
      width = max(width, edge.max_abs_component())
    }
  }

  expect width >= 0.25
}
