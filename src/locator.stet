// Finds the point of a set of triangles that's nearest to a given one. It serves both the surface
// and the flat map, as a surface whose z is 0.
import vectors { Vec3 }
import extra/space { Bounds }
import extra/space/bvh
import ./mesh { Face, at_corners }

// The shares of a face's three corners in a point (its barycentric coordinates).
pub type Weights = [F64; 3]

type Triangle = [Vec3<F64>; 3]

// Positions are about unit size. This much more distance is always allowed, so that rounding can't
// lose a point that's on a triangle.
const slack = 1e-12

pub type Locator { positions: List<Vec3<F64>>, faces: List<Face>, tree: bvh.Tree }

pub fn Locator.new(take positions: List<Vec3<F64>>, take faces: List<Face>) -> Locator {
  tree =
    bvh.new(faces.map(face => Bounds.from_points(at_corners(face, vertex => positions[vertex]))))
  Locator { positions, faces, tree }
}

// Returns the nearest face and the place in it, or none if that's farther away than `within`.
pub fn Locator.nearest(self, point: Vec3<F64>, within: F64) -> (Int, Weights)? {
  if not point.is_finite() { return none }
  found = try @tree.nearest(
    point,
    within + slack,
    face => @position(face, nearest_weights(@triangle(face), point)),
  )
  (found.item, nearest_weights(@triangle(found.item), point))
}

// Weights add up to 1 only within rounding, which mustn't carry a point past the square's side.
pub fn Locator.position(self, face: Int, weights: Weights) -> Vec3<F64> {
  triangle = @triangle(face)
  Bounds.from_points(triangle).closest_point(mix(triangle, weights))
}

fn Locator.triangle(self, face: Int) -> Triangle {
  at_corners(@faces[face], vertex => @positions[vertex])
}

fn mix(triangle: Triangle, weights: Weights) -> Vec3<F64> {
  triangle[0].scale(weights[0]) + triangle[1].scale(weights[1]) + triangle[2].scale(weights[2])
}

// extra/space/shapes has no weights for a sliver, and a flat map can have many of those.
fn nearest_weights(triangle: Triangle, point: Vec3<F64>) -> Weights {
  if weights_inside(triangle, point) is some(weights) { return weights }
  var best = [1.0, 0.0, 0.0], least = F64.infinity()
  for from in 0..3 {
    to = (from + 1) % 3
    along = share(point - triangle[from], triangle[to] - triangle[from]).clamp(0.0, 1.0)
    var weights = [0.0; 3]
    weights[from] = 1.0 - along
    weights[to] = along
    distance = (mix(triangle, weights) - point).length_squared()
    if distance < least { (best, least) = (weights, distance) }
  }

  best
}

// Returns the weights of the point's projection, if that's in the triangle. This works along one
// edge and then across it (Gram-Schmidt), which stays accurate in a sliver, unlike ratios of areas.
fn weights_inside(triangle: Triangle, point: Vec3<F64>) -> Weights? {
  [a, b, c] = triangle
  base = b - a
  height = across(c - a, base)
  if base.length_squared() == 0.0 or height.length_squared() == 0.0 { return none }
  of_c = share(across(point - a, base), height)
  of_b = share(point - a - (c - a).scale(of_c), base)
  weights = [1.0 - of_b - of_c, of_b, of_c]
  if weights.all(weight => weight >= 0.0) { weights } else { none }
}

// The multiple of `direction` that's nearest to `offset`. Any will do if `direction` is zero.
fn share(offset: Vec3<F64>, direction: Vec3<F64>) -> F64 {
  squared = direction.length_squared()
  if squared == 0.0 { 0.0 } else { offset.dot(direction) / squared }
}

fn across(offset: Vec3<F64>, direction: Vec3<F64>) -> Vec3<F64> {
  offset - direction.scale(share(offset, direction))
}
