// Counts a mesh's pieces, borders and handles, from its faces alone.
import graph { UnionFind }
import ./edges { Edges }
import ./mesh { Face, Mesh }
import ./pieces as grouping { Pieces, piece_count }

// A mesh with branching edges or pinched vertices isn't a surface, so its other counts are those of
// the surface that's left when it's cut apart at those places.
pub data Topology {
  pieces: Int,
  borders: Int,
  handles: Int,
  // A one-sided piece has one twist, like a Möbius strip, or two, like a Klein bottle.
  twists: Int = 0,
  // Edges that have more than two faces.
  branching_edges: Int = 0,
  // Vertices where separate fans of faces touch, as in the middle of a bow tie.
  pinched_vertices: Int = 0,
}

pub fn Topology.is_disk(self) -> Bool { self == Topology { pieces: 1, borders: 1, handles: 0 } }

pub Topology is Shown {
  fn text(self) -> Text {
    var parts: List<Text> = [
      @pieces.with_noun("piece", "pieces"),
      @borders.with_noun("border", "borders"),
      @handles.with_noun("handle", "handles"),
    ]

    if @twists > 0 { parts.push(@twists.with_noun("twist", "twists")) }
    if @branching_edges > 0 {
      parts.push(@branching_edges.with_noun("branching edge", "branching edges"))
    }

    if @pinched_vertices > 0 {
      parts.push(@pinched_vertices.with_noun("pinched vertex", "pinched vertices"))
    }

    parts.join(", ")
  }
}

pub fn count(mesh: Mesh, edges: Edges) -> Topology {
  proved require edges.describes(mesh.faces)

  claim result.pieces == piece_count(mesh.faces)
  claim result.branching_edges == edges.branching.size

  pieces = Pieces.of(mesh.faces, edges)
  fans = Fans.of(mesh.faces, edges)
  eulers = euler_characteristics(pieces, fans, edges)
  borders = border_counts(pieces, fans)
  one_sided = one_sided_pieces(pieces, edges)
  var topology = Topology {
    pieces: pieces.count,
    borders: 0,
    handles: 0,
    branching_edges: edges.branching.size,
    pinched_vertices: pinched_count(mesh, fans),
  }

  for face, first in pieces.firsts {
    if face != first { continue }

    // Against a sphere's 2, a border or a twist takes 1 from the characteristic, and a handle 2.
    lost = 2 - eulers[first] - borders[first]
    twists = if one_sided.has(first) { 2 - lost % 2 } else { 0 }
    topology.borders += borders[first]
    topology.twists += twists
    topology.handles += (lost - twists) / 2
  }

  topology
}

// A fan is a set of corners that are joined around a vertex, so it's one vertex of the surface once
// that's cut apart. Each goes by its first corner. Corner k of face f is number 3f + k.
data Fans {
  all: List<Size>,
  // The fans at the two ends of each open side.
  open_ends: List<(Size, Size)>,
}

fn Fans.of(faces: [Face], edges: Edges) -> Fans {
  var sets = UnionFind.new()
  for (one, other) in edges.inner {
    for vertex in [one.from, one.to] {
      _ = sets.union(one.corner_at(vertex), other.corner_at(vertex))
    }
  }

  var fans = Fans { all: [], open_ends: [] }
  for corner in 0..3 * faces.size {
    if sets.find(corner) == corner { fans.all.push(corner) }
  }

  for side in edges.open {
    fans.open_ends.push((sets.find(side.corner_at(side.from)), sets.find(side.corner_at(side.to))))
  }

  fans
}

// The first face of each piece that's one-sided. Face f has two skins, 2f in front and 2f + 1
// behind, which only meet in such a piece. They can't where all the faces are wound alike.
fn one_sided_pieces(pieces: Pieces, edges: Edges) -> Set<Size> {
  if edges.inner.all(((one, other)) => one.from != other.from) { return Set() }
  var skins = UnionFind.new()
  for (one, other) in edges.inner {
    turned_over = Int(one.from == other.from)
    _ = skins.union(2 * one.face(), 2 * other.face() + turned_over)
    _ = skins.union(2 * one.face() + 1, 2 * other.face() + 1 - turned_over)
  }

  var one_sided = Set<Size>()
  for face, first in pieces.firsts {
    if face == first and skins.find(2 * face) == skins.find(2 * face + 1) { one_sided.add(face) }
  }

  one_sided
}

// Each piece's vertices less its edges plus its faces, listed by the piece's first face.
fn euler_characteristics(pieces: Pieces, fans: Fans, edges: Edges) -> List<Int> {
  var eulers = List.filled(pieces.firsts.size, 0)
  for corner in fans.all { eulers[pieces.firsts[corner / 3]] += 1 }
  for (side, _) in edges.inner { eulers[pieces.firsts[side.face()]] -= 1 }
  for side in edges.open { eulers[pieces.firsts[side.face()]] -= 1 }
  for first in pieces.firsts { eulers[first] += 1 }
  eulers
}

// Each piece's borders, listed by its first face. An open side joins two fans, and the one that
// finds them already joined completes a border.
fn border_counts(pieces: Pieces, fans: Fans) -> List<Int> {
  var counts = List.filled(pieces.firsts.size, 0), joined = UnionFind.new()
  for (from, to) in fans.open_ends {
    if not joined.union(from, to) { counts[pieces.firsts[from / 3]] += 1 }
  }

  counts
}

fn pinched_count(mesh: Mesh, fans: Fans) -> Int {
  var fans_at = List.filled(mesh.vertices.size, 0)
  for corner in fans.all { fans_at[mesh.faces[corner / 3][corner % 3]] += 1 }
  fans_at.count(number => number > 1)
}
