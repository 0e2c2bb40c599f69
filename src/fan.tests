import random
import vectors { vec3 }

const ring = [vec2(0.0, 0.0), vec2(1.0, 0.0), vec2(0.0, 1.0)]

// The fan of the last of four vertices, which has the others around it.
fn fan_of(positions: [Vec3<F64>], padding: F64) -> Fan {
  all(positions, [[0, 1, 3], [1, 2, 3], [2, 0, 3]], padding)[3]
}

test "the cost is the area times the squared stretches, and infinite for a fold" {
  center = vec2(0.25, 0.5)
  fan = fan_of((ring[..] + [center]).map(flat => vec3(2.0 * flat.x, 0.0, 3.0 * flat.y)), 0.0)
  expect fan.cost(center, ring).is_near(3.0 * (4.0 + 9.0), 1e-12)
  expect fan.cost(vec2(each(0.5, 0.75, F64.nan()), 0.5), ring) == F64.infinity()
}

test "with padding, faces that are points still resist being squeezed" {
  fan = fan_of([vec3(1.0, 1.0, 1.0); 4], 1e-6)
  expect 0.0 < fan.cost(vec2(0.3, 0.3), ring) < fan.cost(vec2(0.3, 0.01), ring) / 100.0
}

test "the slope has the cost's derivatives" (seed: u16) {
  var rng = random.new(seed)
  fan = fan_of(List.filled_by(4, _ => vec3(rng.float(), rng.float(), rng.float())), rng.float())
  center = vec2(0.1 + 0.3 * rng.float(), 0.1 + 0.3 * rng.float())
  (x, y) = (1e-5 * rng.float(), 1e-5 * (rng.float() - 0.5))
  (back, here, on) = (
    fan.cost(center - vec2(x, y), ring),
    fan.cost(center, ring),
    fan.cost(center + vec2(x, y), ring),
  )
  Slope { downhill, xx, xy, yy } = fan.slope(center, ring)
  expect ((back - on) / 4.0 - downhill.dot(vec2(x, y))).abs() < 1e-10 * here
  expect ((back + on) / 2.0 - here - (xx * x * x + 2.0 * xy * x * y + yy * y * y)).abs()
    < 1e-13 * here
}

test "there's room beside a neighbor, whether its corner is sharp, straight or hollow" {
  (x, squeeze) = (each(-1e9, -1.0, 0.0, 0.5, 9.0), each(1.0, 1e-12))
  points = [vec2(x, 0.0), vec2(0.0, -squeeze), vec2(10.0, 0.0), vec2(0.0, squeeze)]
  fan = all([vec3(0.0, 0.0, 0.0); 5], [[0, 1, 4], [1, 2, 4], [2, 3, 4], [3, 0, 4]], 1.0)[4]
  expect fan.cost(fan.room_beside(0, points), points).is_finite()
}
