// Spaces a border around the target, in proportion to the lengths of its edges.
import math { tau }
import vectors { Vec2, Vec3, vec2 }
import ./border as borders { is_rotation }
import ./corners
import ./disk { Disk }
import ./measures { edge_length }
import ./mesh { Face }
import ./named_corners { Corners, first_slip }
import ./refusal { Refusal }

// The target fills the unit square, which runs from (0, 0) to (1, 1).
pub type Outline = circle | square

// No edge gets much less than this share of the outline. Three points that are far closer together
// on the circle would round to a straight line.
const least_share = 1e-6

// Returns each border vertex with its flat point, counterclockwise from the outline's start.
pub fn place_border(
  disk: Disk,
  positions: [Vec3<F64>],
  faces: [Face],
  outline: Outline,
  named: Corners?,
) -> List<(Int, Vec2<F64>)> fails Refusal {
  claim if succeeds { is_rotation(result.map(placed => placed.0), disk.border) }
  claim if succeeds and named is some(vertices) { result[0].0 == vertices[0] }
  claim if fails {
    fails :three_vertex_border | :too_many_ears(_) | :bad_corners(_)
  }

  claim if outline is :square and named is some(vertices) {
    if first_slip(vertices, disk.border, positions.size) is some(slip) {
      fails :bad_corners(error) and error == slip
    } else {
      never fails :bad_corners(:missing(_) | :off_border(_) | :repeated(_))
    }
  }

  border = disk.border
  lengths = edge_lengths(border, positions)
  turns = starts(lengths)
  match (outline, named) {
    (:circle, none) =>
      List.filled_by(border.size, place => (border[place], on_circle(turns[place])))
    (:circle, some(_)) => fail :bad_corners(:on_circle)
    (:square, none) => around_square(border, lengths, corners.choose(disk, positions, faces, turns))
    (:square, some(vertices)) =>
      around_square(border, lengths, named_corners.locate(vertices, disk, positions.size))
  }
}

// Each side is spaced on its own, so that a vertex lands on each corner and the square is filled.
fn around_square(border: [Int], lengths: [F64], corner_places: [Int; 4]) -> List<(Int, Vec2<F64>)> {
  claim is_rotation(result.map(placed => placed.0), border)
  claim if corner_places[0] < border.size { result[0].0 == border[corner_places[0]] }

  var points = List<Vec2<F64>>()
  for side, first in corner_places {
    count = (corner_places[(side + 1) % 4] - first).floor_mod(border.size)
    for along in starts(List.filled_by(count, i => lengths[(first + i) % border.size])) {
      points.push(on_square(side, along))
    }
  }

  order = border[corner_places[0]..] + border[..corner_places[0]]
  List.filled_by(order.size, place => (order[place], points[place]))
}

fn edge_lengths(border: [Int], positions: [Vec3<F64>]) -> List<F64> {
  lengths = List.filled_by(
    border.size,
    i => edge_length(positions[border[i]], positions[border[(i + 1) % border.size]]),
  )
  least = least_share * math.sum(lengths)
  lengths.map(length => max(length, least))
}

// Where each length starts when they're laid end to end, as a fraction of their total.
fn starts(lengths: [F64]) -> List<F64> {
  var distances = List<F64>(), total = 0.0
  for length in lengths {
    distances.push(total)
    total += length
  }

  distances.map(distance => distance / total)
}

fn on_circle(turns: F64) -> Vec2<F64> {
  vec2(0.5 + (tau * turns).cos() / 2.0, 0.5 + (tau * turns).sin() / 2.0)
}

fn on_square(side: Int, along: F64) -> Vec2<F64> {
  [vec2(along, 0.0), vec2(1.0, along), vec2(1.0 - along, 1.0), vec2(0.0, 1.0 - along)][side]
}
