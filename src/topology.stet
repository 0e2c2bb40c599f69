// Counts a mesh's pieces, borders and handles, from its faces alone.
import graph { UnionFind }
import ./edges { Edges }
import ./mesh { Mesh }
import ./pieces as grouping { Pieces, piece_count }

// A mesh with branching edges or pinched vertices isn't a surface, so its other counts are those of
// the surface that's left when it's cut apart at those places.
pub data Topology {
  pieces: Int,
  borders: Int,
  handles: Int,
  // A one-sided piece has one twist, like a Möbius strip, or two, like a Klein bottle.
  twists: Int = 0,
  // Edges that have more than two faces.
  branching_edges: Int = 0,
  // Vertices where separate fans of faces touch, as in the middle of a bow tie.
  pinched_vertices: Int = 0,
}

pub fn Topology.is_disk(self) -> Bool { self == Topology { pieces: 1, borders: 1, handles: 0 } }

pub Topology is Shown {
  fn text(self) -> Text {
    var parts: List<Text> = [
      @pieces.with_noun("piece", "pieces"),
      @borders.with_noun("border", "borders"),
      @handles.with_noun("handle", "handles"),
    ]

    if @twists > 0 { parts.push(@twists.with_noun("twist", "twists")) }
    if @branching_edges > 0 {
      parts.push(@branching_edges.with_noun("branching edge", "branching edges"))
    }

    if @pinched_vertices > 0 {
      parts.push(@pinched_vertices.with_noun("pinched vertex", "pinched vertices"))
    }

    parts.join(", ")
  }
}

// `euler` is the Euler characteristic: vertices less edges plus faces.
data Piece { euler: Int = 0, borders: Int = 0 }

pub fn count(mesh: Mesh, edges: Edges) -> Topology {
  proved require edges.describes(mesh.faces)

  claim result.pieces == piece_count(mesh.faces)
  claim result.branching_edges == edges.branching.size

  // A fan is a set of corners that are joined around a vertex. Face f has two skins, 2f in front
  // and 2f + 1 behind, which only meet if its piece is one-sided.
  var fans = UnionFind.new(), skins = UnionFind.new()
  for (one, other) in edges.inner {
    for vertex in [one.from, one.to] {
      _ = fans.union(one.corner_at(vertex), other.corner_at(vertex))
    }

    turned_over = Int(one.from == other.from)
    _ = skins.union(2 * one.face(), 2 * other.face() + turned_over)
    _ = skins.union(2 * one.face() + 1, 2 * other.face() + 1 - turned_over)
  }

  grouped = Pieces.of(mesh.faces, edges)
  piece_of = grouped.firsts
  var pieces = Map<Int, Piece>(), fans_at = List.filled(mesh.vertices.size, 0)
  for index, face in mesh.faces {
    edit piece = pieces.get_or_insert(piece_of[index], Piece {})
    piece.euler += 1
    for k, vertex in face {
      if fans.find(3 * index + k) == 3 * index + k {
        piece.euler += 1
        fans_at[vertex] += 1
      }
    }
  }

  for (side, _) in edges.inner {
    pieces.get_or_insert(piece_of[side.face()], Piece {}).euler -= 1
  }

  // Each open side joins two fans, and the one that finds them already joined completes a border.
  for side in edges.open {
    edit piece = pieces.get_or_insert(piece_of[side.face()], Piece {})
    piece.euler -= 1
    if not fans.union(side.corner_at(side.from), side.corner_at(side.to)) { piece.borders += 1 }
  }

  var topology = Topology {
    pieces: grouped.count,
    borders: 0,
    handles: 0,
    branching_edges: edges.branching.size,
    pinched_vertices: fans_at.count(number => number > 1),
  }

  for face, piece in pieces {
    // Against a sphere's 2, a border or a twist takes 1 from the characteristic, and a handle 2.
    lost = 2 - piece.euler - piece.borders
    is_one_sided = skins.find(2 * face) == skins.find(2 * face + 1)
    twists = if is_one_sided { 2 - lost % 2 } else { 0 }
    topology.borders += piece.borders
    topology.twists += twists
    topology.handles += (lost - twists) / 2
  }

  topology
}
