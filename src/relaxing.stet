// Lowers a map's overall stretch by moving one vertex at a time. No move folds a face, so each
// inner vertex stays strictly inside its neighbors' hull, which makes it a positive average of
// them.
import math
import vectors { Vec2 }
import ./fan { Fan }
import ./layout { snap }
import ./rim { Rim }

// The work ends with a round that takes less than this share off the cost, or with the last round.
// It's counted and never timed, so that the same input always gives the same map.
const least_gain = 0.0005
const most_rounds = 50
const sweeps_per_round = 8

// The multiples of Newton's step to try. Overshooting spreads a change across the map in far fewer
// sweeps (successive over-relaxation).
const strides = [1.8, 0.5, 0.1]

pub fn relax(fans: [Fan], edit rim: Rim, edit points: [Vec2<F64>]) {
  border = Set.of(rim.border)
  inner = List
    .filled_by(fans.size, vertex => vertex)
    .filter(vertex => not fans[vertex].is_empty() and not border.has(vertex))
  var cost = total_cost(fans, points)
  for _ in 0..most_rounds {
    for _ in 0..sweeps_per_round {
      for vertex in inner { move_inner(vertex, fans[vertex], edit points) }
      for place in 0..border.size {
        move_on_border(place, fans[rim.border[place]], edit rim, edit points)
      }
    }

    before = replace(edit cost, total_cost(fans, points))
    if not (cost < (1.0 - least_gain) * before) { return }
  }
}

fn total_cost(fans: [Fan], points: [Vec2<F64>]) -> F64 {
  math.sum_of_pairs(fans, points, (fan, point) => fan.cost(point, points))
}

fn move_inner(vertex: Int, fan: Fan, edit points: [Vec2<F64>]) {
  from = points[vertex]
  (cost, step) = (fan.cost(from, points), fan.newton_step(from, points))
  for stride in strides {
    to = snap(from + step.scale(stride))
    if fan.cost(to, points) < cost {
      points[vertex] = to
      return
    }
  }
}

fn move_on_border(place: Int, fan: Fan, edit rim: Rim, edit points: [Vec2<F64>]) {
  direction = rim.direction(place, points) else return
  from = points[rim.border[place]]
  (cost, step) = (fan.cost(from, points), fan.newton_step_along(direction, from, points))
  for stride in strides {
    if rim.slide(place, step * stride, edit points, (to, others) => fan.cost(to, others) < cost) {
      return
    }
  }
}
