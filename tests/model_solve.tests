// A slow model of the plain map's solve, from the textbook. It shares no code with the package.
import flatten { Mesh }
import math { tau }
import vectors { Vec2, vec2 }
import ./faces { border_of }

// Spaces the border around the circle by length, from its vertex with the lowest index.
pub fn model_circle(mesh: Mesh) -> Map<Int, Vec2<F64>> {
  border = border_of(mesh.faces)
  var distances = Map<Int, F64>(), total = 0.0
  for place, vertex in border {
    distances[vertex] = total
    total += (mesh.vertices[border[(place + 1) % border.size]] - mesh.vertices[vertex]).length()
  }

  Map.of_pairs(distances.map((vertex, distance) => {
    angle = tau * distance / total
    (vertex, vec2(1.0 + angle.cos(), 1.0 + angle.sin()).scale(0.5))
  }))
}

// Given the border's points, puts each other vertex at its mean value average.
pub fn model_points(mesh: Mesh, border: Map<Int, Vec2<F64>>) -> List<Vec2<F64>> {
  size = mesh.vertices.size
  var rows = List.filled(size, List.filled(size + 2, 0.0))
  for [a, b, c] in mesh.faces {
    for (vertex, one, other) in [(a, b, c), (b, c, a), (c, a, b)] {
      (u, v) =
        (mesh.vertices[one] - mesh.vertices[vertex], mesh.vertices[other] - mesh.vertices[vertex])
      tangent = ((u.dot(v) / (u.length() * v.length())).acos() / 2.0).tan()
      for (neighbor, length) in [(one, u.length()), (other, v.length())] {
        rows[vertex][vertex] += tangent / length
        rows[vertex][neighbor] -= tangent / length
      }
    }
  }

  for vertex, point in border {
    rows[vertex] =
      List.filled_by(size, i => if i == vertex { 1.0 } else { 0.0 }) + [point.x, point.y]
  }

  for pivot in 0..size {
    unit_row = rows[pivot].map(entry => entry / rows[pivot][pivot])
    for edit row in rows {
      factor = row[pivot]
      if factor == 0.0 { continue }
      for column in pivot..size + 2 { row[column] -= factor * unit_row[column] }
    }

    rows[pivot] = unit_row
  }

  rows.map(row => vec2(row[size], row[size + 1]))
}

// The least height of any face's flat triangle.
pub fn thinnest(mesh: Mesh, points: [Vec2<F64>]) -> F64 {
  var least = F64.infinity()
  for [a, b, c] in mesh.faces {
    (p, q, r) = (points[a], points[b], points[c])
    longest = max((p - q).length(), max((q - r).length(), (r - p).length()))
    least = min(least, if longest == 0.0 { 0.0 } else { (q - p).cross(r - p) / longest })
  }

  least
}
