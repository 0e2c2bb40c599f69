// Paints a checkerboard on a hill, and prints an SVG picture. Each row has the flat map, with its
// faces colored by their stretch, and then the painted hill from the side.
import flatten { Face, FlatMap, Mesh, Outline }
import math { tau }
import vectors { Vec2, Vec3, vec2, vec3 }

// Rings of vertices around vertex 0, which is the summit.
fn hill(rings: Size, spokes: Size) -> Mesh {
  var vertices: List<Vec3<F64>> = [vec3(0.0, 0.0, 0.8)], faces = List<Face>()
  for ring in 0..rings {
    radius = F64(ring + 1) / F64(rings)
    for spoke in 0..spokes {
      angle = tau * F64(spoke) / F64(spokes)
      vertices.push(
        vec3(radius * angle.cos(), radius * angle.sin(), 0.8 * (-4.0 * radius * radius).exp())
      )
      (a, b) = (1 + ring * spokes + spoke, 1 + ring * spokes + (spoke + 1) % spokes)
      if ring == 0 {
        faces.push([0, a, b])
      } else {
        faces.extend([[a - spokes, a, b], [a - spokes, b, b - spokes]])
      }
    }
  }

  Mesh.new(vertices, faces)
}

// Red where the texture is enlarged on the surface, and blue where it's shrunk.
fn draw_map(map: FlatMap, corner: Vec2<F64>) {
  for face, stretch in map.stretches() {
    fade = (255.0 - 150.0 * stretch.area().log2().abs()).to_int_clamped(0, 255).hex(2)
    color = if stretch.area() > 1.0 { "#ff{fade}{fade}" } else { "#{fade}{fade}ff" }
    draw_polygon(
      map.triangle(face).map(flat => corner + vec2(flat.x, 1.0 - flat.y).scale(280.0)),
      color,
      "#999999",
    )
  }
}

// Carries each small cell of the texture to the surface, and draws those at the back first.
fn draw_painted(map: FlatMap, center: Vec2<F64>) {
  var cells = List<(List<Vec3<F64>>, Str)>()
  for x in 0..60 {
    for y in 0..60 {
      outline = [(x, y), (x + 1, y), (x + 1, y + 1), (x, y + 1)].filter_map(((i, j)) => {
        map.to_surface(vec2(F64(i), F64(j)).scale(1.0 / 60.0), within: 0.024)?.position
      })

      color = if (x / 5 + y / 5) % 2 == 0 { "#2a6f62" } else { "#f0e2b6" }
      if outline.size == 4 { cells.push((outline, color)) }
    }
  }

  cells.sort_by(((outline, _)) => -outline[0].y)
  for (outline, color) in cells {
    draw_polygon(
      outline.map(p => center + vec2(p.x, -0.6 * p.y - 0.8 * p.z).scale(190.0)),
      color,
      color,
    )
  }
}

fn draw_polygon(corners: [Vec2<F64>], fill: Str, stroke: Str) {
  points = corners.map(p => "{p.x.to_fixed(1)},{p.y.to_fixed(1)}").join(" ")
  Console.print("<polygon points='{points}' fill='{fill}' stroke='{stroke}' stroke-width='0.4'/>")
}

fn main() {
  mesh = hill(16, 48)
  Console.print("<svg xmlns='http://www.w3.org/2000/svg' width='720' height='620'>")
  for row, outline in Outline.all {
    map = flatten.onto(mesh, outline)
    draw_map(map, vec2(20.0, 20.0 + 300.0 * F64(row)))
    draw_painted(map, vec2(510.0, 170.0 + 300.0 * F64(row)))
  }

  Console.print("</svg>")
}
