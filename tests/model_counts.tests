// A slow model that counts a mesh's parts. It floods pieces and walks along borders, where the
// package merges sets.
import flatten { Face, Topology }
import ./faces { all_sides, sides }

pub fn model_counts(faces: [Face]) -> Topology {
  all = List.filled_by(faces.size, face => face)
  var counts = Topology { pieces: 0, borders: 0, handles: 0 }
  for piece in groups(faces, all, none) {
    borders = border_count(faces, piece)
    lost = 2 - euler_characteristic(faces, piece) - borders
    twists = if is_two_sided(faces, piece) { 0 } else if lost % 2 == 1 { 1 } else { 2 }
    expect lost >= twists and (lost - twists) % 2 == 0
    counts.pieces += 1
    counts.borders += borders
    counts.twists += twists
    counts.handles += (lost - twists) / 2
  }

  edges = Set.of(all_sides(faces).map(((a, b)) => (min(a, b), max(a, b))))
  counts.branching_edges = edges.count(((a, b)) => faces.count(f => f.has(a) and f.has(b)) > 2)
  counts.pinched_vertices = vertices(faces, all).count(vertex => fan_count(faces, all, vertex) > 1)
  counts
}

fn vertices(faces: [Face], among: [Int]) -> List<Int> {
  Set.of(among.flat_map(face => copy faces[face][..])).keys()
}

// The face that's joined to this one from `a` to `b`. An edge with over two faces has been cut.
fn across(faces: [Face], face: Int, a: Int, b: Int) -> Int? {
  var others = List<Int>()
  for other, corners in faces {
    if other != face and corners.has(a) and corners.has(b) { others.push(other) }
  }

  if others is [other] { other } else { none }
}

// Groups the faces that are joined by any edges, or just by those at `vertex`.
fn groups(faces: [Face], among: [Int], vertex: Int?) -> List<List<Int>> {
  var found = List<List<Int>>()
  for first in among {
    if found.any(group => group.has(first)) { continue }
    var group: List<Int> = [first], done = 0
    while group.get(done) is some(face) {
      for (a, b) in sides(faces[face]) {
        if vertex is not none and vertex != a and vertex != b { continue }
        if across(faces, face, a, b) is some(other) and not group.has(other) { group.push(other) }
      }

      done += 1
    }

    found.push(group)
  }

  found
}

fn fan_count(faces: [Face], among: [Int], vertex: Int) -> Int {
  groups(faces, among.filter(face => faces[face].has(vertex)), vertex).size
}

// Once it's cut apart, each fan has its own vertex, and each open side its own edge.
fn euler_characteristic(faces: [Face], piece: [Int]) -> Int {
  open = piece.sum(face => sides(faces[face]).count(((a, b)) => across(faces, face, a, b) is none))
  edges = open + (3 * piece.size - open) / 2
  vertices(faces, piece).sum(vertex => fan_count(faces, piece, vertex)) - edges + piece.size
}

fn border_count(faces: [Face], piece: [Int]) -> Int {
  var walked = Set<(Int, Int, Int)>(), count = 0
  for first in piece {
    for (a, b) in sides(faces[first]) {
      if across(faces, first, a, b) is not none or walked.has((first, a, b)) { continue }
      count += 1
      var step = (first, a, b)
      while not walked.has(step) {
        walked.extend([step, (step.0, step.2, step.1)])
        step = next_open_side(faces, step.0, step.1, step.2)
      }
    }
  }

  count
}

// Turns about `to`, from face to face, until there's no face to turn to.
fn next_open_side(faces: [Face], first: Int, from: Int, to: Int) -> (Int, Int, Int) {
  var face = first, behind = from
  loop {
    ahead = faces[face].sum() - behind - to
    face = across(faces, face, to, ahead) else return (face, to, ahead)
    behind = ahead
  }
}

// Winds each face to agree with the neighbor that reached it, and looks for a disagreement.
fn is_two_sided(faces: [Face], piece: [Int]) -> Bool {
  var wound = Map.of_pairs([(piece[0], faces[piece[0]])])
  for face in piece {
    for (a, b) in sides(wound.get(face) else panic("a piece is listed as it was reached")) {
      other = across(faces, face, a, b) else continue
      agreeing = wound.get(other) else [b, a, faces[other].sum() - a - b]
      if not sides(agreeing).has((b, a)) { return false }
      wound[other] = agreeing
    }
  }

  true
}
