// What has to be true of any map, worked out from the mesh and without the package's help.
import flatten { FlatMap, Mesh, Outline }
import math { tau }
import vectors { Vec2, vec2 }

pub fn point(map: FlatMap, vertex: Int) -> Vec2<F64> {
  map.points()[vertex] else panic("vertex {vertex} has no flat point")
}

pub fn expect_sound(mesh: Mesh, map: FlatMap, outline: Outline) {
  var sides = Set<(Int, Int)>()
  for [a, b, c] in mesh.faces {
    sides.extend([(a, b), (b, c), (c, a)])
    (p, q, r) = (point(map, a), point(map, b), point(map, c))
    expect math.exact_dot([p.x, -q.x, q.x, -r.x, r.x, -p.x], [q.y, p.y, r.y, q.y, p.y, r.y]) > 0.0
  }

  rim = sides.filter(((a, b)) => not sides.has((b, a)))
  border = map.border()
  expect border.size == rim.size
  var turns = 0.0
  for i, vertex in border {
    next = border[(i + 1) % border.size]
    expect sides.has((vertex, next)) and not sides.has((next, vertex))
    (from, to) = (point(map, vertex) - vec2(0.5, 0.5), point(map, next) - vec2(0.5, 0.5))
    turns += from.cross(to).atan2(from.dot(to)).floor_mod(tau) / tau
    match outline {
      :circle => expect from.length().is_near(0.5, 1e-15)
      :square => expect from.max_abs_component() == 0.5 and (from.x == to.x or from.y == to.y)
    }
  }

  expect turns.is_near(1.0, 1e-9)
}
