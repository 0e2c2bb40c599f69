// Flattens large patches of several shapes, checks the lookups on them, and prints the times. The
// argument is the number of vertices, for all but the head and the sock.
import flatten { Corners, Face, Kind, Mesh, Outline }
import math { tau }
import random
import vectors { vec2, vec3 }

// Rolling hills on a grid, with its vertices nudged and its diagonals drawn at random.
fn hills(columns: Size, rows: Size) -> Mesh {
  var rng = random.new(1), faces = List<Face>()
  vertices = List.filled_by(columns * rows, i => {
    (x, y) = (F64(i % columns) + 0.4 * rng.float(), F64(i / columns) + 0.4 * rng.float())
    vec3(x, y, 20.0 * (x / 30.0).sin() * (y / 40.0).cos())
  })

  for a in 0..columns * (rows - 1) {
    if a % columns == columns - 1 { continue }
    (b, c, d) = (a + 1, a + 1 + columns, a + columns)
    faces.extend(if rng.below(2) == 0 { [[a, b, c], [a, c, d]] } else { [[a, b, d], [b, c, d]] })
  }

  Mesh.new(vertices, faces)
}

// A cone of two rings, whose tip has half of all the vertices as its neighbors.
fn cone(spokes: Size) -> Mesh {
  vertices = List.filled_by(2 * spokes + 1, i => {
    (radius, angle) = (F64((i / spokes + 1) % 3), tau * F64(i % spokes) / F64(spokes))
    vec3(radius * angle.cos(), radius * angle.sin(), -radius)
  })

  var faces = List<Face>()
  for a in 0..spokes {
    b = (a + 1) % spokes
    faces.extend([[2 * spokes, a, b], [a, spokes + a, spokes + b], [a, spokes + b, b]])
  }

  Mesh.new(vertices, faces)
}

// A grid of pyramids, each a fan of 64 faces.
fn studs(columns: Size) -> Mesh {
  var numbers = Map<(Int, Int, Int), Int>(), faces = List<Face>()
  for cell in 0..columns * columns {
    (x, y) = (cell % columns * 16, cell / columns * 16)
    tip = numbers.get_or_insert((x + 8, y + 8, 4), numbers.size)
    rim = List.filled_by(64, place => {
      i = place % 16
      (dx, dy) = [(i, 0), (16, i), (16 - i, 16), (0, 16 - i)][place / 16]
      numbers.get_or_insert((x + dx, y + dy, 0), numbers.size)
    })

    for place, vertex in rim { faces.push([tip, vertex, rim[(place + 1) % 64]]) }
  }

  Mesh.new(numbers.keys().map(((x, y, z)) => vec3(F64(x), F64(y), F64(z))), faces)
}

// Rings around vertex 0. `profile` gives a ring's radius and height, from its number.
fn revolved(spokes: Size, rings: Size, profile: fn(F64) -> (F64, F64)) -> Mesh {
  vertices = List.filled_by(1 + spokes * rings, i => {
    (radius, height) = profile(F64(i.ceil_div(spokes)))
    angle = tau * F64(i % spokes) / F64(spokes)
    vec3(radius * angle.cos(), radius * angle.sin(), height)
  })

  var faces = List<Face>()
  for a in 1..vertices.size {
    b = if a % spokes == 0 { a + 1 - spokes } else { a + 1 }
    if a <= spokes {
      faces.push([0, a, b])
    } else {
      faces.extend([[a - spokes, a, b], [a - spokes, b, b - spokes]])
    }
  }

  Mesh.new(vertices, faces)
}

// The map's overall stretch mustn't be over `limit`.
fn check(
  name: Str,
  mesh: Mesh,
  outline: Outline,
  kind: Kind = :plain,
  limit: F64 = F64.infinity(),
  corners: Corners? = none,
) {
  start = Clock.monotonic()
  map = flatten.onto(mesh, outline, kind, corners)
  flattened = Clock.monotonic()
  figure = map.overall_stretch()
  if not (figure <= limit) { panic("the {name} has an overall stretch of {figure}") }
  if corners is some(named) {
    for k, corner in [vec2(0.0, 0.0), vec2(1.0, 0.0), vec2(1.0, 1.0), vec2(0.0, 1.0)] {
      if map.points()[named[k]] != corner { panic("the {name} has lost corner {k}") }
    }
  }

  for i in 0..1000 {
    face = i * mesh.faces.size / 1000
    [a, b, c] = map.triangle(face)
    flat = (a + b + c).scale(1.0 / 3.0)
    spot = map.to_surface(flat) else panic("face {face} is missing from the map")
    home = map.to_flat(spot.position) else panic("face {face} is missing from the surface")

    // The position is rounded, and the map magnifies that error where it spreads the surface out.
    rounding = F64.epsilon() * (spot.position.length() + map.scale())
    allowed = 1e-15 + 4.0 * rounding / (map.stretches()[face].least * map.scale())
    if spot.face != face or (home.flat - flat).length() > allowed {
      panic("face {face} didn't come home")
    }
  }

  Console.print(
    "{name}, {mesh.faces.size} faces, {kind} on the {outline}: stretch {figure.to_fixed(2)} in {flattened - start}, and {(Clock.monotonic() - flattened) / 2000} for a lookup"
  )
}

fn check_even_maps() {
  head = revolved(256, 196, ring => {
    angle = (150.0 * ring / 196.0).to_radians()
    (angle.sin(), angle.cos())
  })

  if head.faces.size != 100_096
      or flatten.onto(head, :circle).overall_stretch().to_fixed(2) != "3.35" {
    panic("the head's plain map has changed")
  }

  start = Clock.monotonic()
  check("head", head, :circle, :even, 1.25)
  if Clock.monotonic() - start >= 30s { panic("the head's even map took too long") }

  // A sock's figure grows as the square root of its length, so this is as good as 5 is at 60 radii.
  check("sock", revolved(16, 1920, ring => (min(ring, 1.0), ring / 2.0)), :circle, :even, 20.0)
}

fn check_named_corners(size: Size) {
  // The hills are upside down, and all but three edges of the cone's border share one side.
  (width, spokes) = (size.isqrt(), size / 2)
  turned = [width * width - 1, width * (width - 1), 0, width - 1]
  bunched = [spokes + 1, spokes + 2, spokes + 3, spokes + 4]
  for kind in Kind.all {
    check("turned hills", hills(width, width), :square, kind, corners: turned)
    check("lopsided cone", cone(spokes), :square, kind, corners: bunched)
  }
}

// A flat label whose every tenth column and row is doubled, with rounding errors. Those make its
// faces overlap, so a flat point needn't come home to its own face, as `check` expects.
fn check_seams(size: Size) {
  var rng = random.new(1)
  side = size.isqrt()
  last = F64(side - 1 - (side - 1) / 10)
  flats = List.filled_by(side * side, i => {
    (column, row) = (i % side, i / side)
    vec2(F64(column - column / 10) / last, F64(row - row / 10) / last)
  })

  vertices = flats.map(flat => {
    vec3(16.0 * flat.x + 1e-6 * rng.float(), 4.0 * flat.y + 1e-6 * rng.float(), 0.0)
  })

  mesh = Mesh.new(vertices, hills(side, side).faces)
  corners = [0, side - 1, side * side - 1, side * (side - 1)]
  map = flatten.onto(mesh, :square, corners: corners)
  if not (map.overall_stretch() < 1.46) { panic("the seamed label has squeezed its seams") }
  for vertex, point in map.points() {
    if not (point is some(flat) and (flat - flats[vertex]).length() < 1e-4) {
      panic("the seamed label is warped at vertex {vertex}")
    }
  }
}

fn main() {
  size = (Env.args().first()?.to_int() else 40_000)
  check("hills", hills(size.isqrt(), size.isqrt()), :circle)
  check("hills", hills(size.isqrt(), size.isqrt()), :square)
  check("ribbon", hills(size / 5, 5), :circle)
  check("cone", cone(size / 2), :square)
  check("studs", studs((size / 32).isqrt()), :square)
  check("cone", cone(size / 2), :square, :even)
  check_even_maps()
  check_named_corners(size)
  check_seams(size)
}
