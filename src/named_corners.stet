// Checks the four vertices that the caller named for the square's corners. A place is an index into
// the border.
import vectors { Vec2, vec2 }
import ./disk { Disk }
import ./ears { find_ears }
import ./refusal { CornerError, Refusal }

// The vertices for (0, 0), (1, 0), (1, 1) and (0, 1).
pub type Corners = [Int; 4]

// Returns the places of the vertices that the caller named.
pub fn locate(named: Corners, disk: Disk, vertex_count: Size) -> [Int; 4] fails Refusal {
  claim if succeeds {
    every k in 0..4 { disk.border.get(result[k]) == named[k] }
  }

  claim if fails { fails :bad_corners(_) | :too_many_ears(_) }
  claim if first_slip(named, disk.border, vertex_count) is some(first) {
    fails :bad_corners(error) and error == first
  } else {
    never fails :bad_corners(:missing(_) | :off_border(_) | :repeated(_))
  }

  border = disk.border
  var places = [0; 4]
  for k, vertex in named {
    if not (0 <= vertex < vertex_count) { fail :bad_corners(:missing(vertex)) }
    places[k] = border.find(vertex) else fail :bad_corners(:off_border(vertex))
    if named[k + 1..].has(vertex) { fail :bad_corners(:repeated(vertex)) }
  }

  var in_order = copy places
  in_order.sort_by(place => (place - places[0]).floor_mod(border.size))
  if in_order != places {
    [a, b, c, d] = in_order
    fail :bad_corners(:out_of_order([border[a], border[b], border[c], border[d]]))
  }

  for ear in find_ears(disk) {
    if ear.any(place => places.has(place)) { continue }
    (from, to) = ((ear[0] - 1).floor_mod(border.size), (ear[0] + ear.size) % border.size)
    fail :bad_corners(:missed_ear(border[from], border[to]))
  }

  places
}

pub fn are_placed(named: Corners, points: [Vec2<F64>?]) -> Bool {
  [a, b, c, d] = named
  points[a] == vec2(0.0, 0.0)
    and points[b] == vec2(1.0, 0.0)
    and points[c] == vec2(1.0, 1.0)
    and points[d] == vec2(0.0, 1.0)
}

// What's wrong with the first named vertex that doesn't exist, isn't on the border or is named
// twice.
pub spec fn first_slip(named: Corners, border: [Int], vertex_count: Int) -> CornerError? {
  slip(named[0], named, border, vertex_count)
    else slip(named[1], named, border, vertex_count)
    else slip(named[2], named, border, vertex_count)
    else slip(named[3], named, border, vertex_count)
}

spec fn slip(vertex: Int, named: Corners, border: [Int], vertex_count: Int) -> CornerError? {
  if vertex < 0 or vertex >= vertex_count { return :missing(vertex) }
  if not border.has(vertex) { return :off_border(vertex) }
  if named.count(other => other == vertex) > 1 { :repeated(vertex) } else { none }
}
