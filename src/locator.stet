// Finds the point of a set of triangles that's nearest to a given one. It serves both the surface
// and the flat map, as a surface whose z is 0.
import vectors { Vec3 }
import extra/space { Bounds }
import extra/space/bvh
import ./mesh { Face, at_corners }

// A point's barycentric coordinates: how much of each of a face's three corners it's made of.
pub type Barycentric = [F64; 3]

type Triangle = [Vec3<F64>; 3]

// Positions are about unit size. This much more distance is always allowed, so that rounding can't
// lose a point that's on a triangle.
const slack = 1e-12

pub type Locator { positions: List<Vec3<F64>>, faces: List<Face>, tree: bvh.Tree }

pub fn Locator.new(take positions: List<Vec3<F64>>, take faces: List<Face>) -> Locator {
  tree =
    bvh.new(faces.map(face => Bounds.from_points(at_corners(face, vertex => positions[vertex]))))
  Locator { positions, faces, tree }
}

// Returns the nearest face and the place in it, or none if that's farther away than `within`.
pub fn Locator.nearest(self, point: Vec3<F64>, within: F64) -> (Int, Barycentric)? {
  if not point.is_finite() { return none }
  found = try @tree.nearest(
    point,
    within + slack,
    face => @position(face, nearest_in(@triangle(face), point)),
  )
  (found.item, nearest_in(@triangle(found.item), point))
}

// The parts add up to 1 only within rounding, which mustn't carry a point past the square's side.
pub fn Locator.position(self, face: Int, barycentric: Barycentric) -> Vec3<F64> {
  triangle = @triangle(face)
  Bounds.from_points(triangle).closest_point(mix(triangle, barycentric))
}

fn Locator.triangle(self, face: Int) -> Triangle {
  at_corners(@faces[face], vertex => @positions[vertex])
}

fn mix(triangle: Triangle, barycentric: Barycentric) -> Vec3<F64> {
  triangle[0].scale(barycentric[0])
    + triangle[1].scale(barycentric[1])
    + triangle[2].scale(barycentric[2])
}

// extra/space/shapes has no barycentric coordinates for a sliver, and a flat map can have many.
fn nearest_in(triangle: Triangle, point: Vec3<F64>) -> Barycentric {
  if projection_in(triangle, point) is some(barycentric) { return barycentric }
  var best = [1.0, 0.0, 0.0], least = F64.infinity()
  for from in 0..3 {
    to = (from + 1) % 3
    along = multiple_along(point - triangle[from], triangle[to] - triangle[from]).clamp(0.0, 1.0)
    var barycentric = [0.0; 3]
    barycentric[from] = 1.0 - along
    barycentric[to] = along
    distance = (mix(triangle, barycentric) - point).length_squared()
    if distance < least { (best, least) = (barycentric, distance) }
  }

  best
}

// Returns the point's projection, if that's in the triangle. This works along one edge and then
// across it (Gram-Schmidt), which stays accurate in a sliver, unlike ratios of areas.
fn projection_in(triangle: Triangle, point: Vec3<F64>) -> Barycentric? {
  [a, b, c] = triangle
  base = b - a
  height = across(c - a, base)
  if base.length_squared() == 0.0 or height.length_squared() == 0.0 { return none }
  of_c = multiple_along(across(point - a, base), height)
  of_b = multiple_along(point - a - (c - a).scale(of_c), base)
  barycentric = [1.0 - of_b - of_c, of_b, of_c]
  if barycentric.all(part => part >= 0.0) { barycentric } else { none }
}

// The multiple of `direction` that's nearest to `offset`. Any will do if `direction` is zero.
fn multiple_along(offset: Vec3<F64>, direction: Vec3<F64>) -> F64 {
  squared = direction.length_squared()
  if squared == 0.0 { 0.0 } else { offset.dot(direction) / squared }
}

fn across(offset: Vec3<F64>, direction: Vec3<F64>) -> Vec3<F64> {
  offset - direction.scale(multiple_along(offset, direction))
}
