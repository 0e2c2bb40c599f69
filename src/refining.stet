// Builds a map from nothing but its border: it lays out a coarse version of the patch, and then
// adds the other vertices back, relaxing as it goes.
//
// Relaxing the plain map wouldn't do. It may be folded, and it's too slow to open up the end of a
// tube that way. Here that end gets its room while the tube is only a few faces long.
import math
import vectors { Vec2, Vec3 }
import ./coarsening { Merge }
import ./fan as fans { fine_padding }
import ./layout { snap }
import ./measures { face_area }
import ./mesh { Face }
import ./relaxing
import ./rim { Rim }

// A coarse face may be a sliver and still stand for a wide part of the surface, so it's padded by
// this share of the mean face.
const coarse_padding = 1e-2

// Places the inner vertices and slides the border. The map is folded if floats left no room for
// one.
pub fn refine(positions: [Vec3<F64>], faces: [Face], edit rim: Rim, edit points: [Vec2<F64>]) {
  var is_inner = List.filled(positions.size, true)
  for vertex in rim.border { is_inner[vertex] = false }
  area = math.sum_of(faces, face => face_area(positions, face))
  levels = coarsening.levels(faces, is_inner, positions)
  for number, level in reverse levels {
    padding = if number == 0 { fine_padding } else { coarse_padding }
    around = fans.all(positions, level.faces, padding * area / F64(level.faces.size))
    if level.merges.is_empty() {
      // Each inner vertex only has neighbors on the border, which is convex.
      for vertex, fan in around {
        if is_inner[vertex] { points[vertex] = snap(fan.middle(points)) }
      }
    }

    for Merge { vertex, into } in level.merges {
      points[vertex] = snap(around[vertex].room_beside(into, points))
    }

    relaxing.relax(around, edit rim, edit points)
  }
}
