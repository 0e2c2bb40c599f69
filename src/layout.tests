const step = 1.0 / F64(steps_per_unit)

// The unit square, cut into four faces around `middle`.
fn square_around(middle: Vec2<F64>?) -> Layout {
  points: List<Vec2<F64>?> = [
    vec2(0.0, 0.0),
    vec2(1.0, 0.0),
    vec2(1.0, 1.0),
    vec2(0.0, 1.0),
    middle,
  ]
  Layout.new(points, [[0, 1, 4], [1, 2, 4], [2, 3, 4], [3, 0, 4]], [0, 1, 2, 3], :square)
}

test "a face that's one step high is accepted, and one with no height isn't" {
  expect square_around(vec2(1.0 - step, 0.5)) succeeds
  expect square_around(vec2(1.0, 0.5)) fails Folded { face: 1 }
}

test "a point that's missing, outside the square or off the grid is refused" {
  expect square_around(none) fails Folded { face: 0 }
  expect square_around(vec2(each(F64.nan(), -0.25, 1.25, step / 2.0), 0.5)) fails Folded { face: 0 }
}

test "a flipped face is refused" {
  points: List<Vec2<F64>?> = [vec2(0.0, 0.5), vec2(1.0, 0.5), vec2(0.5, 1.0)]
  expect Layout.new(points, [[0, 1, 2], [0, 2, 1]], [0, 1, 2], :circle) fails Folded { face: 1 }
}

test "an area that floats would round to nothing is still exact" {
  far = steps_per_unit
  expect twice_area(
    GridPoint { x: 0, y: 0 },
    GridPoint { x: far - 1, y: far - 2 },
    GridPoint { x: far, y: far - 1 },
  ) == 1
}

test "a border has to go counterclockwise, and just once around" {
  pentagon = List.filled_by(5, i => {
    angle = F64(72 * i).to_radians()
    some(snap(vec2(0.5 + angle.cos() / 2.0, 0.5 + angle.sin() / 2.0)))
  })

  expect is_in_order(pentagon, [0, 1, 2, 3, 4]) and is_in_order(pentagon, [3, 4, 0, 1, 2])
  expect not is_in_order(pentagon, [4, 3, 2, 1, 0])
  expect not is_in_order(pentagon, [0, 2, 4, 1, 3])
  expect not is_in_order(pentagon, [0, 2, 1, 3, 4])
  expect not is_in_order(pentagon, [0, 1, 1, 3, 4])
  expect not is_in_order(pentagon, [])
}

test "a border has to be within four steps of the circle" {
  steps = each(0..=5)
  (inside, outside) = (vec2(F64(steps) * step, 0.5), vec2(0.0, 0.5 + F64(steps) * 1.0.ldexp(-26)))
  expect is_on_outline([some(inside)], [0], :circle) == (steps <= 4)

  // Along the tangent, the distance from the circle grows as the square.
  expect is_on_outline([some(outside)], [0], :circle) == (steps <= 2)
}

test "a border has to run along the square's sides, and not cut a corner" {
  points: List<Vec2<F64>?> = [
    vec2(0.0, 0.0),
    vec2(1.0, 0.0),
    vec2(1.0, 1.0),
    vec2(0.0, 1.0),
    vec2(0.0, 0.5),
    vec2(step, 0.5),
  ]

  expect is_on_outline(points, [0, 1, 2, 3, 4], :square)
  expect not is_on_outline(points, [0, 1, 2, 3, 5], :square)
  expect not is_on_outline(points, [0, 1, 2, 4], :square)
  expect not is_on_outline(points, [1, 2, 3], :square)
  expect not is_on_outline(points, [0, 1, 2, 3], :circle)
}
