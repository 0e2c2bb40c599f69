// The last check of a flat map. It uses exact arithmetic on the very floats that the caller gets.
import vectors { Vec2, vec2 }
import ./border as borders { after }
import ./mesh { Face, at_corners }
import ./outline { Outline }

// Flat coordinates are whole numbers of steps, which both a float and an integer hold exactly.
const steps_per_unit = 1 << 52

type Steps = Int where 0 <= it <= steps_per_unit

pub data GridPoint { x: Steps, y: Steps }

const center = GridPoint { x: steps_per_unit / 2, y: steps_per_unit / 2 }

// Few grid points are exactly on the circle, so the border may miss it by this many steps.
const circle_slack = 4

// Rounds a point to the grid.
pub fn snap(point: Vec2<F64>) -> Vec2<F64> {
  point.map(x => (x * F64(steps_per_unit)).round() / F64(steps_per_unit))
}

// Returns none for a point that's outside the unit square, or isn't exactly on the grid.
pub fn GridPoint.of(point: Vec2<F64>) -> GridPoint? {
  GridPoint { x: try steps_in(point.x), y: try steps_in(point.y) }
}

fn steps_in(x: F64) -> Steps? {
  claim if result is some(steps) { F64(steps) == x * F64(steps_per_unit) }

  scaled = x * F64(steps_per_unit)
  steps = try scaled.to_int(0, steps_per_unit)
  if F64(steps) == scaled { steps } else { none }
}

// Twice a triangle's area in square steps, which is positive if its corners run counterclockwise.
pub fn twice_area(a: GridPoint, b: GridPoint, c: GridPoint) -> i128 {
  claim result == shoelace(a, b, c)

  i128(b.x - a.x) * (c.y - a.y) - i128(b.y - a.y) * (c.x - a.x)
}

pub type Layout {
  // Where each vertex is, or none if no face uses it.
  pub readonly points: List<Vec2<F64>?>,
  pub readonly faces: List<Face>,
  pub readonly border: List<Int>,
}
  claim every face in @faces { is_upright(@points, face) }
  claim goes_once_around(@points, @border)

// This face is flipped or collapsed.
pub data Folded { face: Int }

pub fn Layout.new(
  take points: List<Vec2<F64>?>,
  take faces: List<Face>,
  take border: List<Int>,
  outline: Outline,
) -> Layout {
  require is_in_order(points, border), is_on_outline(points, border, outline)

  claim if succeeds { follows_outline(result.points, result.border, outline) }
  claim succeeds == every face in old faces { is_upright(old points, face) }
  claim if fails Folded { face } {
    0 <= face < (old faces).size and not is_upright(old points, (old faces)[face])
  }

  claim if succeeds {
    identical(result.points, old points)
      and result.faces == old faces
      and result.border == old border
  }

  if faces.find_where(face => not has_positive_area(points, face)) is some(face) {
    fail Folded { face }
  }

  Layout { points, faces, border }
}

pub fn Layout.triangle(self, face: Int) -> [Vec2<F64>; 3] {
  at_corners(@faces[face], vertex => @points[vertex] else panic("a face's corners are placed"))
}

// A face's flat area, which is rounded just once, so it's positive however thin the face is.
pub fn Layout.area(self, face: Int) -> F64 {
  [a, b, c] = at_corners(
    @faces[face],
    vertex => grid_point(@points, vertex) else panic("a face's corners are on the grid"),
  )
  F64(twice_area(a, b, c)) / (2.0 * F64(steps_per_unit) * F64(steps_per_unit))
}

fn has_positive_area(points: [Vec2<F64>?], face: Face) -> Bool {
  claim result == is_upright(points, face)

  a = grid_point(points, face[0]) else return false
  b = grid_point(points, face[1]) else return false
  c = grid_point(points, face[2]) else return false
  twice_area(a, b, c) > 0
}

fn is_in_order(points: [Vec2<F64>?], border: [Int]) -> Bool {
  claim result == goes_once_around(points, border)

  var laps = 0
  for i, vertex in border {
    invariant laps == range_list(0, i).count(k => not advances(points, border, k))

    next = border[(i + 1) % border.size]
    if not (grid_point(points, vertex) is some(a)
        and grid_point(points, next) is some(b)
        and has_smaller_angle(a, b)) {
      laps += 1
    }
  }

  laps == 1
}

fn is_on_outline(points: [Vec2<F64>?], border: [Int], outline: Outline) -> Bool {
  claim result == follows_outline(points, border, outline)

  for i, vertex in border {
    a = grid_point(points, vertex) else return false
    b = grid_point(points, border[(i + 1) % border.size]) else return false
    is_on = match outline {
      :circle => is_on_circle(a)
      :square =>
        (a.x == b.x and a.x % steps_per_unit == 0) or (a.y == b.y and a.y % steps_per_unit == 0)
    }

    if not is_on { return false }
  }

  true
}

fn is_on_circle(point: GridPoint) -> Bool {
  (x, y) = (point.x - center.x, point.y - center.y)
  (inner, outer) = (center.x - circle_slack, center.x + circle_slack)
  i128(inner) * inner <= i128(x) * x + i128(y) * y <= i128(outer) * outer
}

// Compares two points' angles about the center, from 0 up to a whole turn.
fn has_smaller_angle(a: GridPoint, b: GridPoint) -> Bool {
  if a == center or b == center { return false }
  is_a_upper = (a.y, a.x) > (center.y, center.x)
  is_b_upper = (b.y, b.x) > (center.y, center.x)
  if is_a_upper == is_b_upper { twice_area(center, a, b) > 0 } else { is_a_upper }
}

fn grid_point(points: [Vec2<F64>?], vertex: Int) -> GridPoint? {
  // What's checked is what the caller gets, with nothing rounded, swapped or moved.
  claim if result is some(steps) {
    points.get(vertex) is some(some(point))
      and F64(steps.x) == point.x * F64(1 << 52)
      and F64(steps.y) == point.y * F64(1 << 52)
  }

  GridPoint.of(try try points.get(vertex))
}

spec fn shoelace(a: GridPoint, b: GridPoint, c: GridPoint) -> Int {
  (a.x * b.y - b.x * a.y) + (b.x * c.y - c.x * b.y) + (c.x * a.y - a.x * c.y)
}

// The face's corners are in the unit square, and run counterclockwise around some area.
pub spec fn is_upright(points: [Vec2<F64>?], face: Face) -> Bool {
  grid_point(points, face[0]) is some(a)
    and grid_point(points, face[1]) is some(b)
    and grid_point(points, face[2]) is some(c)
    and shoelace(a, b, c) > 0
}

// The angle about the center grows at each step along the border, apart from the one that passes 0.
pub spec fn goes_once_around(points: [Vec2<F64>?], border: [Int]) -> Bool {
  range_list(0, border.size).count(i => not advances(points, border, i)) == 1
}

spec fn advances(points: [Vec2<F64>?], border: [Int], i: Int) -> Bool {
  0 <= i < border.size
    and grid_point(points, border[i]) is some(a)
    and grid_point(points, border[(i + 1) % border.size]) is some(b)
    and a != center
    and b != center
    and (half_turns(a) < half_turns(b)
      or (half_turns(a) == half_turns(b) and shoelace(center, a, b) > 0))
}

spec fn half_turns(point: GridPoint) -> Int {
  if point.y > center.y or (point.y == center.y and point.x > center.x) { 0 } else { 1 }
}

// On the circle, each vertex is within 2^-50 of it. On the square, each edge lies exactly along a
// side, so a border that encloses some area has a vertex on each corner.
pub spec fn follows_outline(points: [Vec2<F64>?], border: [Int], outline: Outline) -> Bool {
  every i in 0..border.size { edge_follows(points, border[i], after(border, i), outline) }
}

spec fn edge_follows(points: [Vec2<F64>?], from: Int, to: Int, outline: Outline) -> Bool {
  a = grid_point(points, from) else return false
  b = grid_point(points, to) else return false
  (whole, half) = (1 << 52, 1 << 51)
  match outline {
    :circle => (half - 4) * (half - 4)
      <= (a.x - half) * (a.x - half) + (a.y - half) * (a.y - half)
      <= (half + 4) * (half + 4)
    :square => a.x == b.x == 0 or a.x == b.x == whole or a.y == b.y == 0 or a.y == b.y == whole
  }
}
