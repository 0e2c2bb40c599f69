// Says how far an even map's border may slide along the outline. A place is an index into the
// border.
import math
import vectors { Vec2, vec2 }
import ./layout { snap }
import ./outline { Outline }

// The border keeps 95% of its area, with a margin for rounding.
const least_area_share = 0.9501

// No vertex slides nearer than this to the next. Three points that are far closer together on the
// circle would round to a straight line.
const least_gap = 1e-6

const center = vec2(0.5, 0.5)

// `spare_area` is how much more of its area the border may give up.
pub type Rim { pub readonly border: List<Int>, outline: Outline, spare_area: F64 }

// The border has to be spaced by length, from the outline's start.
pub fn Rim.new(take border: List<Int>, outline: Outline, points: [Vec2<F64>]) -> Rim {
  area = math.sum(List.filled_by(border.size, place => {
    points[border[place]].cross(points[border[(place + 1) % border.size]]) / 2.0
  }))

  Rim { border, outline, spare_area: (1.0 - least_area_share) * area }
}

// The outline's counterclockwise direction, as a unit vector. It's none for a vertex that has to
// stay on the circle's start or on a corner of the square.
pub fn Rim.direction(self, place: Int, points: [Vec2<F64>]) -> Vec2<F64>? {
  [_, point, next] = @around(place, points)
  match @outline {
    :circle => if place == 0 { none } else { (point - center).perpendicular().normalize() }
    :square => if point.map(x => x.round()) == point { none } else { (next - point).normalize() }
  }
}

// Moves a vertex about `distance` counterclockwise, if that's allowed and `is_better` accepts its
// new point. Returns whether it did.
pub fn Rim.slide(
  edit self,
  place: Int,
  distance: F64,
  edit points: [Vec2<F64>],
  is_better: fn(Vec2<F64>, [Vec2<F64>]) -> Bool,
) -> Bool {
  direction = @direction(place, points) else return false
  [previous, from, next] = @around(place, points)
  ahead = if distance > 0.0 { next } else { previous }
  if not (distance.abs() + least_gap < (ahead - from).length()) { return false }

  straight = from + direction.scale(distance)
  to = snap(match @outline {
    :circle => center + (straight - center).scale(0.5 / (straight - center).length())
    :square => straight
  })

  lost = (next - previous).cross(to - from) / 2.0
  if lost > @spare_area or not is_better(to, points) { return false }
  @spare_area -= lost
  points[@border[place]] = to
  true
}

fn Rim.around(self, place: Int, points: [Vec2<F64>]) -> [Vec2<F64>; 3] {
  size = @border.size
  [
    points[@border[(place + size - 1) % size]],
    points[@border[place]],
    points[@border[(place + 1) % size]],
  ]
}
