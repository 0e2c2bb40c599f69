// Measures how sharp a patch is along its border, without being misled by a seam's edges. A place
// is an index into the border.
import math { pi }
import vectors { Vec3 }
import ../ears { Ear }
import ../measures { breadth }
import ../mesh { Face }
import ./knots { Hair, Knots }

// An angle is sharp if it's nearer to a right angle than to a straight one.
const bluntest_sharp_angle = 0.75 * pi

// The angle that the surface makes at each place. The border makes a knot's whole turn at one of
// its places, which is its tip, and runs straight through the others.
pub fn border_angles(
  border: [Int],
  positions: [Vec3<F64>],
  faces: [Face],
  ears: [Ear],
) -> List<F64> {
  knots = Knots.find(positions, faces, Hair.turning.length(breadth(positions, faces, border)))
  whole_angles = knots.angles(positions, faces)
  leaders = border.map(vertex => knots.leader(vertex))
  needed = needed_by_ears(ears, leaders, whole_angles)

  var angles = border.map(vertex => if knots.has(vertex) { pi } else { whole_angles[vertex] })
  in_knots = List.filled_by(border.size, place => place).filter(place => knots.has(border[place]))
  for leader, places in in_knots.group_by(place => leaders[place]) {
    angles[tip(places, needed, border, leaders, positions)] = whole_angles[leader]
  }

  angles
}

// An ear has to get a corner. So if it's only sharp at one knot, that knot's tip has to be one of
// these places, which are inside the ear. `leaders` has the leader at each place.
fn needed_by_ears(ears: [Ear], leaders: [Int], whole_angles: [F64]) -> Set<Int> {
  var needed = Set<Int>()
  for ear in ears {
    sharp = ear.filter(place => whole_angles[leaders[place]] < bluntest_sharp_angle)
    if sharp.all(place => leaders[place] == leaders[sharp[0]]) { needed.extend(sharp) }
  }

  needed
}

// Of one knot's places, the one that sticks out farthest. Those that an ear needs come first.
fn tip(
  places: [Int],
  needed: Set<Int>,
  border: [Int],
  leaders: [Int],
  positions: [Vec3<F64>],
) -> Int {
  leader = leaders[places[0]]
  var outward = Vec3<F64>.zero()
  for place in places {
    for neighbor in [place - 1, place + 1].map(next => next.floor_mod(border.size)) {
      if leaders[neighbor] == leader { continue }
      outward += (positions[border[place]] - positions[border[neighbor]]).normalize_or_zero()
    }
  }

  places.max_by(place => {
    (needed.has(place), (positions[border[place]] - positions[leader]).dot(outward))
  }) else panic("a knot has a place")
}
