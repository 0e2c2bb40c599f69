// Measures what the map does to each face.
import math
import vectors { Vec3 }
import ./layout { Layout }
import ./measures { face_area }

// A small circle in the flat map becomes an ellipse on the face. These are its two radii over the
// circle's, and over the map's scale, so both are 1 where a texture isn't distorted.
pub data Stretch { most: F64, least: F64 }

// The face's share of the surface over its share of the map. Above 1, a texture is enlarged there.
pub fn Stretch.area(self) -> F64 { @most * @least }

// This is 1 if the face keeps its angles, and infinity if it has no area on the surface.
pub fn Stretch.anisotropy(self) -> F64 {
  if @least == 0.0 { F64.infinity() } else { @most / @least }
}

// `scale` is the square root of the surface's area over the map's. `overall` is the root mean
// square of the stretch, over all directions and all of the surface.
pub data Distortion { scale: F64, stretches: List<Stretch>, overall: F64 }

// The surface has to have some area.
pub fn measure(layout: Layout, positions: [Vec3<F64>]) -> Distortion {
  surface_area = math.sum_of(layout.faces, face => face_area(positions, face))
  flat_area = math.sum(List.filled_by(layout.faces.size, face => layout.area(face)))
  scale = (surface_area / flat_area).sqrt()
  stretches = List.filled_by(layout.faces.size, face => stretch_of(layout, positions, face, scale))
  squares = math.sum_of_pairs(layout.faces, stretches, (face, stretch) => {
    face_area(positions, face) * (stretch.most.powi(2) + stretch.least.powi(2)) / 2.0
  })

  Distortion { scale, stretches, overall: (squares / surface_area).sqrt() }
}

// The radii are the singular values of the derivative of the map from flat to surface.
fn stretch_of(layout: Layout, positions: [Vec3<F64>], face: Int, scale: F64) -> Stretch {
  (vertices, flats) = (layout.faces[face], layout.triangle(face))

  // This measures from the widest corner. From a needle's tip, the two edges would nearly cancel.
  opposite = [flats[2] - flats[1], flats[0] - flats[2], flats[1] - flats[0]]
  k = opposite.find_max_by(edge => edge.length_squared()) else panic("a face has edges")
  (a, b, c) = (vertices[k], vertices[(k + 1) % 3], vertices[(k + 2) % 3])
  (flat_a, flat_b, flat_c) = (flats[k], flats[(k + 1) % 3], flats[(k + 2) % 3])
  (u, v) = (positions[b] - positions[a], positions[c] - positions[a])
  (flat_u, flat_v) = (flat_b - flat_a, flat_c - flat_a)
  flat_area = layout.area(face)
  factor = 1.0 / (2.0 * flat_area * scale)
  along_x = (u.scale(flat_v.y) - v.scale(flat_u.y)).scale(factor)
  along_y = (v.scale(flat_u.x) - u.scale(flat_v.x)).scale(factor)

  (xx, xy, yy) = (along_x.dot(along_x), along_x.dot(along_y), along_y.dot(along_y))
  most = ((xx + yy) / 2.0 + ((xx - yy) / 2.0).hypot(xy)).sqrt()
  if most == 0.0 { return Stretch { most, least: 0.0 } }

  // The same formula with a minus would lose a thin ellipse's digits, so this uses its area. For a
  // circle, rounding could then put the two radii out of order.
  area = face_area(positions, layout.faces[face]) / (flat_area * scale * scale)
  Stretch { most, least: min(area / most, most) }
}
