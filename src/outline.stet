// Spaces a border around the target, in proportion to the lengths of its edges.
import math { tau }
import vectors { Vec2, Vec3, vec2 }
import ./disk { Disk }
import ./frame { edge_length }

// The target fills the unit square, which runs from (0, 0) to (1, 1).
pub type Outline = circle

// No edge gets much less than this share of the outline. Three points that are far closer together
// on the circle would round to a straight line.
const least_share = 1e-6

// Returns each border vertex with its flat point, counterclockwise from the outline's start.
pub fn place_border(
  disk: Disk,
  positions: [Vec3<F64>],
  outline: Outline,
) -> List<(Int, Vec2<F64>)> {
  lengths = edge_lengths(disk.border, positions)
  match outline {
    :circle => {
      turns = starts(lengths)
      List.filled_by(turns.size, i => (disk.border[i], on_circle(turns[i])))
    }
  }
}

fn edge_lengths(border: [Int], positions: [Vec3<F64>]) -> List<F64> {
  lengths = List.filled_by(
    border.size,
    i => edge_length(positions[border[i]], positions[border[(i + 1) % border.size]]),
  )
  least = least_share * math.sum(lengths)
  lengths.map(length => max(length, least))
}

// Where each length starts when they're laid end to end, as a fraction of their total.
fn starts(lengths: [F64]) -> List<F64> {
  var distances = List<F64>(), total = 0.0
  for length in lengths {
    distances.push(total)
    total += length
  }

  distances.map(distance => distance / total)
}

fn on_circle(turns: F64) -> Vec2<F64> {
  vec2(0.5 + (tau * turns).cos() / 2.0, 0.5 + (tau * turns).sin() / 2.0)
}
