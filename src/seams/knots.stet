// Finds where a seam has left several vertices at one point, or a hair apart. Such a group is a
// knot. Rounding may have turned its edges any way, so the angles beside them can't be trusted.
//
// The rest of this folder has each knot treated as one vertex. A plain map's weights are measured
// on the shape from mending.stet, and then adjusted by ties.stet. The square's corners are chosen
// by the angles from angles.stet.
import graph { UnionFind }
import vectors { Vec3 }
import extra/space { Bounds }
import ../measures { corner_angle, least_length }
import ../mesh { Face }

// A hair is an edge that's short enough to be a seam's. How short depends on the job, and is a
// share of the patch's breadth. Each row takes in the edges of the rows above it.
pub table Hair | share: F64 {
  // A seam this narrow would leave its faces too little room in the map, so it's always welded.
  cramped      | 1e-8
  // Rounding can part two vertices by this much, if each coordinate is off by up to a millionth of
  // a rectangle's shorter side. Such a seam is only welded if rounding has tangled one.
  rounding     | 1e-5
  // Those errors turn any longer edge by under 0.04 radians, which is too little to be taken for a
  // corner. So this is the hair for choosing corners.
  turning      | 2e-4
}

pub fn Hair.length(self, breadth: F64) -> F64 { @share * breadth }

// A face is a sliver if it's this many times as long as it's wide.
pub const sliver_ratio = 30.0

// A knot is at most this many hairs across, or a finely divided line would be a single knot.
const most_hairs = 5.0

// Each knot goes by its lowest vertex, which is its leader.
pub type Knots { leaders: List<Size?> }

// A knot is joined by edges no longer than a hair. One of them is the short edge of a sliver, since
// small faces of a fair shape are just fine detail.
pub fn Knots.find(positions: [Vec3<F64>], faces: [Face], hair_length: F64) -> Knots {
  reach = max(hair_length, least_length)
  var short = List<(F64, Int, Int)>(), on_slivers = List<Int>()
  for [a, b, c] in faces {
    for (from, to, tip) in [(a, b, c), (b, c, a), (c, a, b)] {
      length = (positions[to] - positions[from]).length()
      if length > reach { continue }
      short.push((length, from, to))
      if (positions[tip] - positions[from]).length() >= sliver_ratio * length {
        on_slivers.push(from)
      }
    }
  }

  short.sort_by(edge => edge.0)
  var groups = UnionFind.new(), boxes = Map<Size, Bounds<F64>>()
  for (_, from, to) in short {
    var box = Bounds.from_points([positions[from], positions[to]])
    for end in [from, to] {
      if boxes.get(groups.find(end)) is some(other) { box = box.union(other) }
    }

    if box.size().length() <= most_hairs * reach and groups.union(from, to) {
      boxes[groups.find(from)] = box
    }
  }

  lowest = groups.labels(positions.size)
  leaders = Set.of(on_slivers.map(vertex => lowest[vertex]))
  Knots { leaders: lowest.map(leader => if leaders.has(leader) { some(leader) } else { none }) }
}

pub fn Knots.has(self, vertex: Int) -> Bool { @leaders[vertex] is not none }

// The vertices that are in some knot.
pub fn Knots.members(self) -> List<Int> {
  List.filled_by(@leaders.size, vertex => vertex).filter(vertex => @has(vertex))
}

// A vertex that's in no knot is its own leader.
pub fn Knots.leader(self, vertex: Int) -> Int { @leaders[vertex] else vertex }

// Moves each vertex onto its leader.
pub fn Knots.weld(self, positions: [Vec3<F64>]) -> List<Vec3<F64>> {
  List.filled_by(positions.size, vertex => positions[@leader(vertex)])
}

// For each leader, the angle that the surface makes around its whole knot.
pub fn Knots.angles(self, positions: [Vec3<F64>], faces: [Face]) -> List<F64> {
  var sums = List.filled(positions.size, 0.0)
  for face in faces {
    for k, vertex in face {
      (here, a, b) = (@leader(vertex), @leader(face[(k + 1) % 3]), @leader(face[(k + 2) % 3]))
      if here == a or here == b { continue }
      angle = corner_angle(positions, face, k)
      sums[here] += angle

      // A sliver's long edges draw together as they leave the knot, by the angle at its tip.
      if a == b { sums[a] -= angle }
    }
  }

  sums
}
