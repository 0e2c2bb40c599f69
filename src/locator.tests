import random
import vectors { vec3 }
import extra/space/shapes

fn anywhere(edit rng: random.Rng) -> Vec3<F64> { vec3(rng.float(), rng.float(), rng.float()) }

test "a point in a sliver is found, however thin that is" (seed: u32, thinness: u8, turn: u8) {
  var rng = random.new(seed)
  (a, b) = (anywhere(edit rng), anywhere(edit rng))
  c = a.mix(b, [0.0, 1.0, rng.float()][rng.below(3)])
    + anywhere(edit rng).scale(0.1.powi(thinness % 20))
  triangle = [[a, b, c], [b, c, a], [c, a, b]][turn % 3]
  point = a.mix(b, rng.float()).mix(c, rng.float())
  barycentric = nearest_in(triangle, point)
  expect barycentric.all(part => 0.0 <= part <= 1.0)
  expect (mix(triangle, barycentric) - point).length() < 1e-14
}

test "a point beside a sliver goes to its nearest part" (seed: u32, thinness: u8, turn: u8) {
  var rng = random.new(seed)
  (a, b) = (anywhere(edit rng), anywhere(edit rng))
  c = a.mix(b, [0.0, 1.0, rng.float()][rng.below(3)])
    + anywhere(edit rng).scale(0.1.powi(thinness % 20))
  triangle = [[a, b, c], [b, c, a], [c, a, b]][turn % 3]
  point = anywhere(edit rng)
  distance = (mix(triangle, nearest_in(triangle, point)) - point).length()
  expect distance <= (shapes.closest_point_on_triangle(point, a, b, c) - point).length() + 1e-14
}
