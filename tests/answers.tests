// Reads what the package answered, in the forms that the tests compare.
import flatten { Corners, FlatMap, Kind, Mesh, Outline }
import vectors { Vec2, vec2 }

pub const square_corners = [vec2(0.0, 0.0), vec2(1.0, 0.0), vec2(1.0, 1.0), vec2(0.0, 1.0)]

pub fn point(map: FlatMap, vertex: Int) -> Vec2<F64> {
  map.points()[vertex] else panic("vertex {vertex} has no flat point")
}

pub fn four(vertices: [Int]) -> Corners {
  [a, b, c, d] = vertices else panic("there are four corners")
  [a, b, c, d]
}

// The vertices that are exactly on the square's corners. Each corner has to have just one.
pub fn corners_of(map: FlatMap) -> Corners {
  four(square_corners.map(corner => {
    expect map.points().count(flat => flat == corner) == 1
    map.border().first_where(vertex => point(map, vertex) == corner)
      else panic("no border vertex is on {corner}")
  }))
}

// The words that `onto` refuses with, or none if it gives a map.
pub fn refusal_text(
  mesh: Mesh,
  outline: Outline,
  kind: Kind = :plain,
  corners: Corners? = none,
) -> Text? {
  _ = flatten.onto(mesh, outline, kind, corners) catch e { return "{e}" }
  none
}
