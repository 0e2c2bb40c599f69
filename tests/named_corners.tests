// Maps whose corners the caller names.
import flatten { Corners, Face, FlatMap, Kind, Mesh, Outline, Topology }
import random
import vectors { vec2, vec3 }
import ./answers { corners_of, four, point, refusal_text }
import ./faces { all_sides, border_of }
import ./rules { even_beside_plain, even_with_corners, expect_sound_plain }
import ./samples {
  Shuffled, cells, comb, crumpled, crumpled_for, head, joined, mesh_of, piled_up, pyramid, revolved,
  round_label, sheet, shuffled, without_ears,
}

fn vertex_at(mesh: Mesh, x: Int, y: Int) -> Int {
  mesh.vertices.find(vec3(F64(x), F64(y), 0.0)) else panic("no vertex is at {x}, {y}")
}

fn corners_at(mesh: Mesh, positions: [(Int, Int)]) -> Corners {
  four(positions.map(((x, y)) => vertex_at(mesh, x, y)))
}

fn is_at(map: FlatMap, vertex: Int, x: F64, y: F64) -> Bool {
  (point(map, vertex) - vec2(x, y)).length() < 1e-9
}

fn label() -> Mesh { cells(16, 4, (_, _) => true) }

// Vertex 0 is the center, 1 to 6 are the border, and no face uses 7.
fn hexagon() -> Mesh {
  wheel = revolved(6, 1, ring => (ring, 0.0))
  mesh_of(wheel.vertices + [vec3(2.0, 2.0, 0.0)], wheel.faces)
}

test "a label is upright, however it's listed" (order: u16) {
  mesh = shuffled(label(), order).mesh
  named = corners_at(mesh, [(0, 0), (16, 0), (16, 4), (0, 4)])
  map = flatten.onto(mesh, :square, corners: named)
  expect corners_of(map) == named
  for vertex, position in mesh.vertices {
    expect is_at(map, vertex, position.x / 16.0, position.y / 4.0)
  }

  expect map.overall_stretch().to_fixed(5) == "1.45774"
}

test "a label is turned, however it's listed" (order: u16) {
  mesh = shuffled(label(), order).mesh
  named = corners_at(mesh, [(16, 0), (16, 4), (0, 4), (0, 0)])
  map = flatten.onto(mesh, :square, corners: named)
  expect corners_of(map) == named
  for vertex, position in mesh.vertices {
    expect is_at(map, vertex, position.y / 4.0, 1.0 - position.x / 16.0)
  }

  expect map.border()[..2] == [vertex_at(mesh, 16, 0), vertex_at(mesh, 16, 1)]
  expect map.to_surface(vec2(0.25, 0.25)) is some(spot)
    and (spot.position - vec3(12.0, 1.0, 0.0)).length() < 1e-9
}

test "a hexagon's sides are spaced by length" (order: u16) {
  listing = shuffled(hexagon(), order)
  (mesh, named) = (listing.mesh, listing.corners([1, 2, 4, 5]))
  map = flatten.onto(mesh, :square, corners: named)
  expect corners_of(map) == named
  expect is_at(map, listing.indexes[3], 1.0, 0.5)
  expect is_at(map, listing.indexes[6], 0.0, 0.5)
  expect is_at(map, listing.indexes[0], 0.5, 0.5)
}

test "a hexagon's corners needn't be evenly spread" (order: u16) {
  listing = shuffled(hexagon(), order)
  (mesh, named) = (listing.mesh, listing.corners([1, 2, 3, 4]))
  map = flatten.onto(mesh, :square, corners: named)
  expect corners_of(map) == named
  expect is_at(map, listing.indexes[5], 0.0, 2.0 / 3.0)
  expect is_at(map, listing.indexes[6], 0.0, 1.0 / 3.0)
  expect is_at(map, listing.indexes[0], 1.0 / 3.0, 0.5)
  expect map.overall_stretch().to_fixed(5) == "1.56295"
  expect even_beside_plain(mesh, :square, named).overall_stretch() <= 1.35
}

test "the short comb reaches 2.7 with named corners" (order: u16) {
  mesh = without_ears(shuffled(comb(10), order).mesh)
  named = corners_at(mesh, [(0, 12), (22, 12), (14, 12), (8, 12)])
  map = even_beside_plain(mesh, :square, named)
  expect corners_of(map) == named
  expect map.overall_stretch() <= 2.7
}

fn expect_same_when_named(mesh: Mesh, kind: Kind) {
  chosen = flatten.onto(mesh, :square, kind)
  named = flatten.onto(mesh, :square, kind, corners_of(chosen))
  expect named.points() == chosen.points()
  expect named.border() == chosen.border()
  expect named.stretches() == chosen.stretches()
}

test "naming the package's own choice gives exactly its map" {
  expect_same_when_named(shuffled(each(pyramid(), head()), each(0, 1, 2)).mesh, each(Kind.all))
}

test "naming the package's own choice on a crumpled disk gives exactly its map" (
  seed: u16,
  steps: u8,
  kind: Kind,
) {
  expect_same_when_named(crumpled_for(:square, seed, steps % 50), kind)
}

test "a slip is refused with the vertex that's at fault" (order: u16, kind: Kind) {
  Shuffled { mesh, indexes: at } = shuffled(hexagon(), order)
  expect flatten.onto(mesh, :square, kind, [at[1], at[2], at[0], at[5]]) fails :bad_corners(
    :off_border(vertex)
  ) and vertex == at[0]
  expect flatten.onto(mesh, :square, kind, [at[1], at[2], at[4], at[7]]) fails :bad_corners(
    :off_border(vertex)
  ) and vertex == at[7]
  expect flatten.onto(mesh, :square, kind, [at[1], at[2], at[2], at[5]]) fails :bad_corners(
    :repeated(vertex)
  ) and vertex == at[2]
  expect flatten.onto(mesh, :square, kind, [at[1], 8, at[0], at[5]]) fails :bad_corners(:missing(8))
  expect flatten.onto(mesh, :square, kind, [-1, at[2], at[4], at[5]]) fails :bad_corners(
    :missing(-1)
  )
}

test "of several slips, the earliest in the list is reported" {
  expect refusal_text(hexagon(), :square, corners: [1, 8, 0, 5])
    == "vertex 8 is named as a corner, but doesn't exist"
  expect refusal_text(hexagon(), :square, corners: each([1, 0, 8, 5], [0, 0, 2, 2], [5, 4, 3, 0]))
    == "vertex 0 is named as a corner, but isn't on the border"
  expect refusal_text(hexagon(), :square, corners: each([2, 2, 8, 0], [2, 1, 1, 2], [2, 0, 2, 5]))
    == "vertex 2 is named twice, but can only be on one corner"
}

test "a border of three vertices can't be named without a slip" {
  triangle = joined([[0, 1, 2]])
  expect flatten.onto(triangle, :square, corners: [0, 1, 2, 3]) fails :bad_corners(:missing(3))
  expect flatten.onto(triangle, :square, corners: [0, 1, 2, 2]) fails :bad_corners(:repeated(2))
}

test "corners that run clockwise or cross are refused, with the order that would do" {
  named = each([4, 2, 1, 5], [4, 2, 5, 1], [4, 1, 2, 5], [4, 1, 5, 2], [4, 5, 2, 1])
  expect refusal_text(hexagon(), :square, corners: named)
    == "the corners have to be named counterclockwise along the border, as in 4, 5, 1, 2"
  expect refusal_text(hexagon(), :square, corners: [4, 5, 1, 2]) is none
}

test "the faces say which way is counterclockwise" {
  back = mesh_of(hexagon().vertices, hexagon().faces.map(([a, b, c]) => [c, b, a]))
  kind = each(Kind.all)
  expect corners_of(flatten.onto(back, :square, kind, [4, 2, 1, 5])) == [4, 2, 1, 5]
  expect flatten.onto(back, :square, kind, [4, 5, 1, 2]) fails :bad_corners(:out_of_order([
    4, 2, 1, 5,
  ]))
}

test "corners are refused on the circle" {
  expect refusal_text(hexagon(), :circle, corners: each([1, 2, 4, 5], [99; 4]))
    == "the circle has no corners: name none, or use the square"
}

test "a fault in the mesh is reported whatever is named" (
  order: u16,
  outline: Outline,
  kind: Kind,
) {
  ring = shuffled(cells(3, 3, (x, y) => (x, y) != (1, 1)), order).mesh
  for named in [corners_at(ring, [(0, 0), (3, 0), (3, 3), (0, 3)]), [99; 4], [0, 1, 3, 2]] {
    expect flatten.onto(ring, outline, kind, named) fails :not_a_disk(counts)
      and counts == Topology { pieces: 1, borders: 2, handles: 0 }
    expect flatten.onto(joined([[0, 1, 2], [0, 3, 2]]), outline, kind, named) fails :mixed_winding(
      0,
      1,
    )
    expect flatten.onto(
      sheet(1, 1, (x, _) => vec3(x, 0.0, 0.0)),
      outline,
      kind,
      named,
    ) fails :no_area
  }
}

test "an ear with no corner is refused, until the chords are split" {
  // The ear at (16, 0) is cut off by the edge from vertex 15 to 33. A corner at its end won't do.
  named = each([0, 15, 84, 68], [0, 33, 84, 68], [0, 15, 33, 68], [0, 8, 84, 68])
  kind = each(Kind.all)
  expect flatten.onto(label(), :square, kind, named) fails :bad_corners(:missed_ear(15, 33))
  expect refusal_text(label(), :square, corners: named)
    == "the ear between vertices 15 and 33 needs a corner: name one there, or call split_chords and then ask for the even map"
  expect corners_of(flatten.onto(without_ears(label()), :square, kind, named)) == named
}

test "over four ears are refused as such, since no other corners would do" {
  named = corners_at(comb(10), [(0, 12), (22, 12), (14, 12), (8, 12)])
  expect flatten.onto(comb(10), :square, each(Kind.all), named) fails :too_many_ears(7)
}

test "a wrong order is reported before a missed ear" {
  expect flatten.onto(label(), :square, corners: [0, 84, 15, 68]) fails :bad_corners(error)
    and error == :out_of_order([0, 15, 84, 68])
  expect flatten.onto(label(), :square, corners: [0, 15, 84, 68]) fails :bad_corners(error)
    and error == :missed_ear(15, 33)
}

test "a wrong order is reported before too many ears" {
  ears: List<Face> = List.filled_by(8, i => [2 * i, 2 * i + 1, (2 * i + 2) % 16])
  middle: List<Face> = [[0, 2, 4], [4, 6, 8], [8, 10, 12], [12, 14, 0], [0, 4, 8], [8, 12, 0]]
  mesh = round_label(16, ears + middle)
  expect flatten.onto(mesh, :square, corners: [0, 12, 8, 4]) fails :bad_corners(error)
    and error == :out_of_order([0, 4, 8, 12])
  expect flatten.onto(mesh, :square, corners: [0, 4, 8, 12]) fails :too_many_ears(8)
}

// Four different border vertices in order, from any start.
fn any_corners(border: [Int], seed: u16) -> Corners {
  var rng = random.new(seed), places = List.filled_by(border.size, place => place)
  rng.shuffle(edit places)
  start = rng.below(border.size)
  four(places[..4].sorted().map(place => border[(start + place) % border.size]))
}

fn expect_both_maps(mesh: Mesh, named: Corners) {
  map = flatten.onto(mesh, :square, corners: named)
  expect_sound_plain(mesh, map, :square)
  expect corners_of(map) == named and map.border()[0] == named[0]
  expect corners_of(even_beside_plain(mesh, :square, named)) == named
}

// The inner edges whose two ends would be on the same side of the square, in both directions.
fn edges_along_sides(mesh: Mesh, border: [Int], named: Corners) -> List<(Int, Int)> {
  edges = all_sides(mesh.faces)
  var found = List<(Int, Int)>(), side = List<Int>()
  for vertex in border + border {
    side.push(vertex)
    if not named.has(vertex) { continue }
    found.extend(edges.filter(((a, b)) => side.has(a) and side.has(b) and edges.has((b, a))))
    side = [vertex]
  }

  found
}

test "corners in order are refused just if an inner edge would lie along a side" (
  seed: u16,
  steps: u8,
  odds: u8,
  choice: u16,
) {
  mesh = crumpled(seed, steps % 30, odds % 3)
  border = border_of(mesh.faces)
  if border.size < 4 { return }
  named = any_corners(border, choice)
  collapsed = edges_along_sides(mesh, border, named)
  if collapsed.is_empty() {
    expect_both_maps(mesh, named)
    return
  }

  _ = flatten.onto(mesh, :square) catch :too_many_ears(count) {
    expect flatten.onto(mesh, :square, corners: named) fails :too_many_ears(same) and same == count
    return
  }

  expect flatten.onto(mesh, :square, corners: named) fails :bad_corners(:missed_ear(from, to))
    and collapsed.has((from, to))
}

test "any corners in order will do once the chords are split" (seed: u16, steps: u8, choice: u16) {
  mesh = crumpled_for(:square, seed, steps % 50)
  expect_both_maps(mesh, any_corners(border_of(mesh.faces), choice))
}

test "corners in order will do even if a side has no length" {
  wedge = without_ears(sheet(4, 4, (x, y) => vec3(x * y, y, 0.0)))
  expect_both_maps(wedge, each([0, 4, 24, 20], [0, 1, 2, 3]))
}

test "a pile of vertices along one side can fold a plain map, and an even map keeps its corners" {
  // The pile holds its vertices so close together that floats can't keep one off the side.
  var picks = [u8(0); 25]
  (picks[7], picks[13], picks[15], picks[16]) = (1, 1, 3, 1)
  (mesh, named) = (without_ears(piled_up(picks)), [14, 19, 1, 2])
  expect flatten.onto(mesh, :square, corners: named) fails :folded(28)
  _ = even_with_corners(mesh, named)
}

test "a patch whose vertices pile up gets its corners, if only in an even map" (
  picks: [u8; 25],
  choice: u16,
) {
  mesh = without_ears(piled_up(picks))
  named = any_corners(border_of(mesh.faces), choice)
  _ = flatten.onto(mesh, :square, corners: named) catch e {
    match e {
      :folded(_) => { _ = even_with_corners(mesh, named) }
      :no_area => expect flatten.onto(mesh, :square) fails :no_area
      else => fail e
    }

    return
  }

  expect_both_maps(mesh, named)
}
