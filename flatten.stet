// Maps a disk-shaped triangle mesh onto a circle or a square, without folds. Start with `onto`.
// The types come first, then the calls, and last their helpers and the proofs that compare calls.

pub module

import vectors { Vec2, Vec3 }
import ./src/border { is_border_of }
import ./src/disk { Disk, disagree, is_wound_alike }
import ./src/draft { Draft, Points }
import ./src/edges { Edges, are_branching_edges }
import ./src/even { even_out, figure }
import ./src/frame { Frame }
import ./src/layout { Layout, follows_outline, goes_once_around, is_upright }
import ./src/locator { Barycentric, Locator }
import ./src/mesh as meshes
import ./src/named_corners { are_placed, first_slip }
import ./src/outline as outlines
import ./src/pieces { piece_count }
import ./src/refusal
import ./src/splitting
import ./src/stretch { Distortion }
import ./src/topology as topologies

pub type Mesh = meshes.Mesh
pub type Face = meshes.Face
pub type MeshError = meshes.MeshError
pub type Topology = topologies.Topology
pub type Outline = outlines.Outline
pub type Corners = named_corners.Corners
pub type Refusal = refusal.Refusal
pub type CornerError = refusal.CornerError
pub type Split = splitting.Split
pub type Stretch = stretch.Stretch

// A plain map is quick, and follows the surface's angles. An even map takes longer, and makes the
// overall stretch small, which suits a patch that's deep or jagged.
pub type Kind = plain | even

// A patch that has been laid flat, with no face flipped or collapsed.
pub type FlatMap {
  layout: Layout,
  frame: Frame,
  distortion: Distortion,
  flat: Locator,
  surface: Locator,
}

// One point of the patch, with all of its addresses.
pub data Spot {
  face: Int,
  // The barycentric coordinates in that face, for blending its corners' normals or colors.
  weights: [F64; 3],
  flat: Vec2<F64>,
  position: Vec3<F64>,
}

pub type Distance = F64 where it >= 0.0

// Spaces the mesh's border around the outline, and puts each inner vertex at a positive weighted
// average of its neighbors. An even map lets the border slide along the outline, and never has more
// overall stretch than the plain one.
//
// On the square, `corners` names the border vertices for (0, 0), (1, 0), (1, 1) and (0, 1), which
// run counterclockwise as seen from the front. Without it, the package chooses them.
pub fn onto(mesh: Mesh, outline: Outline, kind: Kind = :plain, corners: Corners? = none) -> FlatMap
    fails Refusal {
  // The rules' numbers are those of NOTES.md.
  // Rule 1: no face is flipped or collapsed, whether it's read by `points` or by `triangle`.
  claim if succeeds {
    every face in mesh.faces { is_upright(result.points(), face) }
  }

  claim if succeeds {
    every index, face in mesh.faces {
      every k in 0..3 {
        identical(some(result.triangle(index)[k]), result.points()[face[k]])
      }
    }
  }

  // Rule 2: the border is the mesh's own, lies on the outline, and goes once around in order.
  claim if succeeds { is_border_of(mesh.faces, result.border()) }
  claim if succeeds { follows_outline(result.points(), result.border(), outline) }
  claim if succeeds { goes_once_around(result.points(), result.border()) }

  // Rule 3: just the meshes that aren't disks are refused as such, with their counts. The first
  // claim ties that to the `is_disk` that callers use. The second spells out a disk's counts,
  // because `onto` calls `is_disk` too, and a slip there would leave the first one true.
  claim (fails :not_a_disk(_)) == not topology(mesh).is_disk()
  claim (fails :not_a_disk(_)) == (topology(mesh) != Topology { pieces: 1, borders: 1, handles: 0 })
  claim if fails :not_a_disk(counts) { counts == topology(mesh) }

  // Rules 1 and 3 need one piece with one front. These say so from the faces, and not the counts.
  claim if succeeds { piece_count(mesh.faces) == 1 and is_wound_alike(mesh.faces) }
  claim if fails :mixed_winding(one, other) { disagree(mesh.faces, one, other) }

  // Rule 7: these say which points are returned, so that `even_is_no_worse` can compare two calls.
  claim succeeds == (chosen_figure(mesh, outline, kind, corners) is not none)
  claim if succeeds {
    identical(some(result.overall_stretch()), chosen_figure(mesh, outline, kind, corners))
  }

  // Rule 8: each named vertex is on its corner, and the border starts from the first.
  claim if succeeds and corners is some([a, b, c, d]) {
    result.points()[a] == Vec2 { x: 0.0, y: 0.0 }
      and result.points()[b] == Vec2 { x: 1.0, y: 0.0 }
      and result.points()[c] == Vec2 { x: 1.0, y: 1.0 }
      and result.points()[d] == Vec2 { x: 0.0, y: 1.0 }
  }

  claim if succeeds and corners is some(named) { result.border()[0] == named[0] }

  // The order of faults in named corners: only a vertex that's at fault is blamed, and the first.
  claim if corners is none { never fails :bad_corners(_) }
  claim if outline is :square and corners is some(named) and Disk.of(mesh) returns disk {
    if first_slip(named, disk.border, mesh.vertices.size) is some(slip) {
      (fails :no_area) or (fails :bad_corners(error) and error == slip)
    } else {
      never fails :bad_corners(:missing(_) | :off_border(_) | :repeated(_))
    }
  }

  draft = Draft.of(mesh, outline, corners)
  (frame, positions) = (draft.frame, draft.positions)
  points = chosen_points(draft, kind)
  if corners is some(named) and not are_placed(named, points) {
    panic("a named vertex stays on its corner")
  }

  layout = Layout.new(points, mesh.faces, draft.border, outline) catch folded {
    fail :folded(folded.face)
  }

  distortion = stretch.measure(layout, positions)

  // No face reads the point of an unused vertex.
  flat = Locator.new(layout.points.map(point => Vec3.of(point else Vec2.zero(), 0.0)), mesh.faces)
  FlatMap { layout, frame, distortion, flat, surface: Locator.new(positions, mesh.faces) }
}

// Counts the pieces, borders and handles of any mesh. A vertex that no face uses isn't counted.
pub fn topology(mesh: Mesh) -> Topology {
  claim result.pieces == piece_count(mesh.faces)
  claim any edges: List<(Int, Int)> {
    are_branching_edges(mesh.faces, edges) and result.branching_edges == edges.size
  }

  topologies.count(mesh, Edges.of(mesh.faces))
}

// Adds a vertex in the middle of each inner edge that joins two border vertices. The surface keeps
// its shape, and no longer has ears, so use this if the square is refused for them. Then ask for
// the even map, since the plain one may squeeze the long, thin faces that are left.
pub fn split_chords(mesh: Mesh) -> Split fails Refusal { splitting.split_chords(mesh) }

// The flat coordinates of each vertex, or none for one that no face uses.
pub fn FlatMap.points(self) -> [Vec2<F64>?] { @layout.points }

// The flat coordinates of a face's three corners.
pub fn FlatMap.triangle(self, face: Int) -> [Vec2<F64>; 3] { @layout.triangle(face) }

// The border's vertices, counterclockwise from the circle's rightmost point or the square's (0, 0).
pub fn FlatMap.border(self) -> [Int] { @layout.border }

// Each face's distortion, in the order of the mesh's faces.
pub fn FlatMap.stretches(self) -> [Stretch] { @distortion.stretches }

// One figure for the whole map, which is 1 if nothing is distorted. It's the square root of the
// mean of (most² + least²) / 2 over the faces, weighted by their areas on the surface.
pub fn FlatMap.overall_stretch(self) -> F64 { @distortion.overall }

// The length on the surface that a flat length of 1 stands for, where the stretch is 1.
pub fn FlatMap.scale(self) -> F64 { @frame.mesh_length(@distortion.scale) }

// Returns the spot at a flat point, or none if that's off the map. To paint a margin, pass
// `within`, and a point that's no farther off than that gets the nearest spot on the border.
pub fn FlatMap.to_surface(self, flat: Vec2<F64>, within: Distance = 0.0) -> Spot? {
  (face, barycentric) = try @flat.nearest(Vec3.of(flat, 0.0), within)
  @spot(face, barycentric)
}

// Returns the spot of the surface that's nearest to a position, or none if that's farther away than
// `within`, which is in the mesh's units. A spot's own position is found even if `within` is 0.
pub fn FlatMap.to_flat(self, position: Vec3<F64>, within: Distance = F64.infinity()) -> Spot? {
  reach = @frame.local_length(within) + @frame.rounding
  (face, barycentric) = try @surface.nearest(@frame.local(position), reach)
  @spot(face, barycentric)
}

fn FlatMap.spot(self, face: Int, barycentric: Barycentric) -> Spot {
  Spot {
    face,
    weights: barycentric,
    flat: @flat.position(face, barycentric).xy(),
    position: @frame.mesh_position(@surface.position(face, barycentric)),
  }
}

fn chosen_points(draft: Draft, kind: Kind) -> Points {
  match kind {
    :plain => draft.plain
    :even => even_out(draft)
  }
}

// The overall stretch of the points that `onto` chooses, or none if it refuses them.
spec fn chosen_figure(mesh: Mesh, outline: Outline, kind: Kind, corners: Corners?) -> F64? {
  draft = Draft.of(mesh, outline, corners) catch _ { return none }
  figure(draft, chosen_points(draft, kind))
}

// Rule 7: asking for an even map never loses a map, or makes its overall stretch worse.
pub proof fn even_is_no_worse(mesh: Mesh, outline: Outline, corners: Corners?) {
  claim if onto(mesh, outline, :plain, corners) returns _
      and onto(mesh, outline, :even, corners) fails _ {
    false
  }

  claim if onto(mesh, outline, :plain, corners) returns plain
      and onto(mesh, outline, :even, corners) returns even {
    even.overall_stretch() < plain.overall_stretch()
      or identical(even.overall_stretch(), plain.overall_stretch())
  }
}

// A fault in the mesh gets the same refusal whatever is named.
pub proof fn mesh_faults_come_first(mesh: Mesh, outline: Outline, kind: Kind, corners: Corners) {
  claim if onto(mesh, outline, kind) fails fault
      and fault is :not_a_disk(_) | :mixed_winding(_, _) | :no_area {
    onto(mesh, outline, kind, corners) fails same and same == fault
  }
}
