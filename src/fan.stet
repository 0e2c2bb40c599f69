// How the stretch of the faces around a vertex depends on that vertex's flat point.
//
// A face's cost is its area on the surface times the sum of its two squared stretches. For a map of
// a given area, the total cost is in proportion to the square of the overall stretch.
import math
import vectors { Vec2, Vec3, vec2 }
import ./measures { face_area }
import ./mesh { Face }

// As a share of the mean face's area, this is enough padding, and too little to change a fair face.
pub const fine_padding = 1e-6

pub type Fan { wedges: List<Wedge> = [] }

// A face as it's seen from one corner. In the face's own plane, with that corner at the origin,
// vertex `a` is at (base, 0) and vertex `b` is at (along, height).
data Wedge { a: Int, b: Int, area: F64, base: F64, along: F64, height: F64 }

// Returns each vertex's fan. A face with no area would cost nothing to collapse, so `padding` is
// added to every face's area and to the square of every edge's length.
pub fn all(positions: [Vec3<F64>], faces: [Face], padding: F64) -> List<Fan> {
  var fans = List.filled(positions.size, Fan {})
  for face in faces {
    area = face_area(positions, face)
    for k, vertex in face {
      (a, b) = (face[(k + 1) % 3], face[(k + 2) % 3])
      (u, v) = (positions[a] - positions[vertex], positions[b] - positions[vertex])
      base = (u.dot(u) + padding).sqrt()
      along = (u.dot(v) + padding / 2.0) / base

      // This is base² × height², expanded so that nothing cancels in a sliver.
      squared = 4.0 * area * area + padding * (u.dot(u) + v.dot(v) - u.dot(v) + 0.75 * padding)
      height = squared.sqrt() / base
      fans[vertex].wedges.push(Wedge { a, b, area: area + padding, base, along, height })
    }
  }

  fans
}

pub fn Fan.is_empty(self) -> Bool { @wedges.is_empty() }

// The faces' cost if the vertex were at `center`, or infinity if that would fold one.
pub fn Fan.cost(self, center: Vec2<F64>, points: [Vec2<F64>]) -> F64 {
  math.sum_of(@wedges, wedge => {
    (u, v) = (points[wedge.a] - center, points[wedge.b] - center)
    if not (u.cross(v) > 0.0) { return F64.infinity() }
    [p, q] = wedge.gradients(u, v)
    wedge.area * (p.dot(p) + q.dot(q))
  })
}

// The move from `center` to the least cost, going by the cost's first and second derivatives.
pub fn Fan.newton_step(self, center: Vec2<F64>, points: [Vec2<F64>]) -> Vec2<F64> {
  Slope { downhill, xx, xy, yy } = @slope(center, points)
  step = vec2(yy * downhill.x - xy * downhill.y, xx * downhill.y - xy * downhill.x)
  step.scale(1.0 / (xx * yy - xy * xy))
}

// The same for a vertex that can only move along a line, as a multiple of its direction.
pub fn Fan.newton_step_along(
  self,
  direction: Vec2<F64>,
  center: Vec2<F64>,
  points: [Vec2<F64>],
) -> F64 {
  Slope { downhill, xx, xy, yy } = @slope(center, points)
  Vec2 { x, y } = direction
  downhill.dot(direction) / (xx * x * x + 2.0 * xy * x * y + yy * y * y)
}

// Half of the cost's gradient, negated, and half of its second derivatives.
data Slope { downhill: Vec2<F64>, xx: F64 = 0.0, xy: F64 = 0.0, yy: F64 = 0.0 }

fn Fan.slope(self, center: Vec2<F64>, points: [Vec2<F64>]) -> Slope {
  var slope = Slope { downhill: Vec2.zero() }
  for wedge in @wedges {
    (u, v) = (points[wedge.a] - center, points[wedge.b] - center)

    // This is the gradient, over the flat triangle, of the vertex's barycentric coordinate.
    share = (v - u).perpendicular().scale(1.0 / u.cross(v))
    for row in wedge.gradients(u, v) {
      pull = row.scale(wedge.area * row.dot(share))
      stiffness = wedge.area * share.dot(share)
      slope.downhill += pull
      slope.xx += stiffness * row.x * row.x + 2.0 * pull.x * share.x
      slope.xy += stiffness * row.x * row.y + pull.x * share.y + pull.y * share.x
      slope.yy += stiffness * row.y * row.y + 2.0 * pull.y * share.y
    }
  }

  slope
}

// The gradients of the two coordinates of the face's plane, where its flat edges are `u` and `v`.
fn Wedge.gradients(self, u: Vec2<F64>, v: Vec2<F64>) -> [Vec2<F64>; 2] {
  factor = 1.0 / u.cross(v)
  [
    (u.scale(@along) - v.scale(@base)).perpendicular().scale(factor),
    u.perpendicular().scale(@height * factor),
  ]
}

// The mean of an inner vertex's neighbors.
pub fn Fan.middle(self, points: [Vec2<F64>]) -> Vec2<F64> {
  var mean = vec2(0.0, 0.0)
  for wedge in @wedges { mean += points[wedge.a].scale(1.0 / F64(@wedges.size)) }
  mean
}

// A point where no face is folded, for an inner vertex that could be at its neighbor's point and
// only collapse the two faces that they share. It's on the line that halves the angle between
// their far corners, halfway to where another face would collapse.
pub fn Fan.room_beside(self, neighbor: Int, points: [Vec2<F64>]) -> Vec2<F64> {
  start = points[neighbor]
  after = @wedges.first_where(wedge => wedge.a == neighbor) else panic("the edge has two faces")
  before = @wedges.first_where(wedge => wedge.b == neighbor) else panic("the edge has two faces")
  direction = bisector(points[after.b] - start, points[before.a] - start)
  var reach = F64.infinity()
  for wedge in @wedges {
    (u, v) = (points[wedge.a] - start, points[wedge.b] - start)
    closing = direction.cross(v - u)
    if closing > 0.0 { reach = min(reach, u.cross(v) / closing) }
  }

  start + direction.scale(reach / 2.0)
}

// The direction that's halfway from one to another, counterclockwise. Each formula cancels where
// the other is used.
fn bisector(from: Vec2<F64>, to: Vec2<F64>) -> Vec2<F64> {
  (u, v) = (from.normalize_or_zero(), to.normalize_or_zero())
  if u.dot(v) < 0.0 { return (u - v).perpendicular() }
  (u + v).scale(if u.cross(v) > 0.0 { 1.0 } else { -1.0 })
}
