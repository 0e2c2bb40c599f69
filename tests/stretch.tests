import flatten { FlatMap, Kind, Mesh, Outline }
import math { pi }
import vectors { vec2, vec3 }
import ./samples {
  cells, comb, crumpled_for, head, jagged, mesh_of, piled_up, pyramid, revolved, sheet, tube,
  without_ears,
}

test "a folded sheet of paper isn't distorted" {
  mesh = sheet(4, 4, (x, y) => vec3(5.0 * min(x, 0.5), 5.0 * y, 5.0 * max(x - 0.5, 0.0)))
  map = flatten.onto(mesh, :square)
  expect map.scale().is_near(5.0, 1e-12)
  expect map.stretches().size == 32
  expect map.stretches()
    .all(face => face.most.is_near(1.0, 1e-12) and face.least.is_near(1.0, 1e-12))
}

test "a rectangle of 4 by 1 is doubled one way and halved the other, in any units" {
  unit = each(1e-300, 1.0, 1e300)
  map = flatten.onto(sheet(3, 3, (x, y) => vec3(4.0 * x, 0.0, y).scale(unit)), :square)
  expect (map.scale() / unit).is_near(2.0, 1e-12)
  for stretch in map.stretches() {
    expect stretch.most.is_near(2.0, 1e-12) and stretch.least.is_near(0.5, 1e-12)
    expect stretch.area().is_near(1.0, 1e-12) and stretch.anisotropy().is_near(4.0, 1e-12)
  }
}

test "a sheared square is stretched by the golden ratio" {
  map = flatten.onto(sheet(1, 1, (x, y) => vec3(x + y, y, 0.0)), :square)
  golden = (1.0 + 5.0.sqrt()) / 2.0
  for stretch in map.stretches() {
    expect stretch.most.is_near(golden, 1e-14) and stretch.least.is_near(1.0 / golden, 1e-14)
  }
}

test "the stretches are the extremes over all directions" (seed: u16, steps: u8, outline: Outline) {
  mesh = crumpled_for(outline, seed, steps % 12)
  expect_true_stretches(mesh, flatten.onto(mesh, outline, each(Kind.all)))
}

test "the stretches of a dome and of a sock are the extremes over all directions" {
  mesh = each(
    revolved(9, 4, ring => ((ring / 3.0).sin(), (ring / 3.0).cos())),
    revolved(6, 10, ring => (1.0, ring / 2.0)),
  )
  expect_true_stretches(mesh, flatten.onto(mesh, each(Outline.all), each(Kind.all)))
}

// Whole coordinates would hide any rounding in a product, so the unit varies.
type Tenths = Int where 1 <= it <= 40

test "the stretches of a patch whose vertices pile up are the extremes over all directions" (
  picks: [u8; 25],
  unit: Tenths,
  outline: Outline,
) {
  expect_true_stretches_of_pile(picks, unit, outline)
}

test "the stretch is right for a flat needle whose short edge has no length on the surface" {
  expect_true_stretches_of_pile(
    [4, 4, 4, 2, 9, 4, 2, 2, 4, 7, 9, 4, 11, 4, 7, 11, 3, 2, 3, 3, 0, 0, 0, 0, 12],
    each(1..=40),
    :square,
  )
}

fn expect_true_stretches_of_pile(picks: [u8; 25], unit: Tenths, outline: Outline) {
  pile = piled_up(picks)
  mesh = mesh_of(pile.vertices.map(vertex => vertex.scale(F64(unit) / 10.0)), pile.faces)
  map = flatten.onto(mesh, outline, each(Kind.all)) catch :no_area { return }
  expect_true_stretches(mesh, map)
}

fn expect_true_stretches(mesh: Mesh, map: FlatMap) {
  var flat_area = 0.0, surface_area = 0.0, squares = 0.0
  for face, [a, b, c] in mesh.faces {
    [p, q, r] = map.triangle(face)
    (u, v) = (mesh.vertices[b] - mesh.vertices[a], mesh.vertices[c] - mesh.vertices[a])
    twice_area = math.exact_dot([q.x - p.x, p.y - q.y], [r.y - p.y, r.x - p.x])
    ratios = List.filled_by(180, degrees => {
      step = vec2((pi * F64(degrees) / 180.0).cos(), (pi * F64(degrees) / 180.0).sin())

      // This is u × step.cross(r - p) + v × (q - p).cross(step), whose terms cancel in a sliver.
      [x, y, z] = [(u.x, v.x), (u.y, v.y), (u.z, v.z)].map(
        ((of_u, of_v)) => math.exact_dot(
          [of_u * step.x, -of_u * step.y, of_v * step.y, -of_v * step.x],
          [r.y - p.y, r.x - p.x, q.x - p.x, q.y - p.y],
        )
      ) else panic("there are three axes")

      vec3(x, y, z).length() / (twice_area * map.scale())
    })

    // No direction is more than half a degree from one that's tried.
    stretch = map.stretches()[face]
    slack = 1e-9 * stretch.most
    expect ratios.all(ratio => stretch.least - slack <= ratio <= stretch.most + slack)
    expect ratios.any(ratio => ratio >= 0.9999 * stretch.most)
    expect ratios.any(ratio => ratio <= stretch.least.hypot(0.009 * stretch.most))
    expect (stretch.area() * map.scale().powi(2) * twice_area).is_near(u.cross(v).length(), 1e-9)
    expect (stretch.least == 0.0) == (u.cross(v).length() == 0.0)
    flat_area += twice_area
    surface_area += u.cross(v).length()

    // The mean square over evenly spread directions is that of the two extremes.
    squares += u.cross(v).length() * math.dot(ratios, ratios) / 180.0
  }

  expect map.scale().is_near((surface_area / flat_area).sqrt(), 1e-9)
  expect (map.overall_stretch() / (squares / surface_area).sqrt()).is_near(1.0, 1e-9)
}

test "a face that's a line or a point on the surface has no area, and no NaN" {
  corners = [vec3(0.0, 0.0, 0.0), vec3(1.0, 0.0, 0.0), vec3(0.0, 1.0, 0.0)]
  mesh = mesh_of(corners[..] + [corners[0], corners[0]], [[0, 1, 2], [0, 2, 3], [0, 3, 4]])
  [_, line, dot] = flatten.onto(mesh, :circle).stretches() else panic("there are three faces")
  expect line.most > 0.0 and line.least == 0.0 and dot.most == 0.0 and dot.least == 0.0
  expect line.anisotropy() == F64.infinity() and dot.anisotropy() == F64.infinity()
}

test "a face that's a line has no area on a patch that's away from zero" {
  corners = [vec3(0.1, 0.9, 0.0), vec3(0.3, 0.3, 0.0), vec3(0.7, 0.7, 0.0), vec3(1.9, 1.9, 0.0)]
  line = flatten.onto(mesh_of(corners, [[0, 1, 3], [1, 2, 3]]), :circle).stretches()[1]
  expect line.least == 0.0 and line.anisotropy() == F64.infinity()
}

test "a patch with no area at all is refused" {
  length = each(0.0, 1.0)
  expect flatten.onto(
    sheet(2, 2, (x, y) => vec3(length * (x + y), 7.0, 0.0)),
    :circle,
  ) fails :no_area
}

fn overall(mesh: Mesh, outline: Outline) -> F64 { flatten.onto(mesh, outline).overall_stretch() }

test "a pyramid, a rectangle and a square have their known overall stretches" {
  root = 2.0.sqrt()
  expect overall(pyramid(), :square).is_near(((root + 1.0 / root) / 2.0).sqrt(), 1e-12)
  expect overall(cells(16, 4, (_, _) => true), :square).is_near((17.0 / 8.0).sqrt(), 1e-12)
  expect overall(cells(8, 8, (_, _) => true), :square).is_near(1.0, 1e-12)
}

test "deep and jagged patches have their known overall stretches" {
  expect overall(head(), :circle).to_fixed(2) == "2.69"
  expect overall(head(), :square).to_fixed(2) == "2.65"
  expect overall(tube(8), :circle).to_fixed(1) == "82.8"
  expect overall(tube(8), :square).to_fixed(1) == "81.5"
  expect overall(without_ears(comb(10)), :square) > 1e6
  expect overall(jagged(10), :circle).to_fixed(2) == "2.45"
  expect [head(), tube(8), jagged(10)].map(mesh => mesh.faces.size) == [696, 528, 632]
}
