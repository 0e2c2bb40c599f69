import math { tau }
import random
import ./layout { Layout }

fn area_of(points: [Vec2<F64>]) -> F64 {
  math.sum_of_pairs(points[1..7], points[2..], (p, q) => (p - points[0]).cross(q - points[0]) / 2.0)
}

test "no slides can break the border's rules" (seed: u16, outline: Outline) {
  start = List.filled_by(8, i => {
    offset = vec2((tau * F64(i) / 8.0).cos(), (tau * F64(i) / 8.0).sin())
    snap(center + offset.map(x => if outline is :square { x.round() } else { x }).scale(0.5))
  })

  border = List.filled_by(8, i => i)
  var rng = random.new(seed), points = copy start, rim = Rim.new(border, outline, start)
  for _ in 0..50 {
    // This pushes one vertex as far as it will go.
    (place, push) = (rng.below(8), 20.0 * rng.float() - 10.0)
    for halvings in 0..60 {
      _ = rim.slide(place, push.ldexp(-halvings), edit points, (_, _) => true)
    }

    expect not rim.slide(place, F64.nan(), edit points, (_, _) => true)

    // This panics unless the border is on the outline and in order.
    expect Layout.new(points.map(point => some(point)), [], border, outline) succeeds
    expect area_of(points) >= 0.95 * area_of(start)
    expect border.all(i => (points[(i + 1) % 8] - points[i]).length() > 0.99e-6)
  }

  held: List<Int> = if outline is :circle { [0] } else { [1, 3, 5, 7] }
  expect points != start and held.all(place => points[place] == start[place])
}
