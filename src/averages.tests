import random

test "a chain is spaced by its weights, and a point with no link is left alone" {
  var points: List<Vec2<F64>?> = [vec2(0.0, 1.0), none, none, vec2(1.0, 0.0), none]
  links = [
    Link { a: 0, b: 1, b_in_a: 9.0, a_in_b: 1.0 },
    Link { a: 1, b: 2, b_in_a: 1.0, a_in_b: 1.0 },
    Link { a: 2, b: 3, b_in_a: 0.5, a_in_b: 9.0 },
  ]

  solve(links, edit points)
  expect points == [vec2(0.0, 1.0), vec2(0.25, 0.75), vec2(0.5, 0.5), vec2(1.0, 0.0), none]
}

test "each free vertex of any connected graph lands on its average" (
  seed: u16,
  size: u8,
  extra: u8,
  hubs: u8,
) {
  var rng = random.new(seed), ends = List<(Int, Int)>()
  count = 2 + Int(size) % 60
  for vertex in 1..count { ends.push((vertex, rng.below(vertex))) }
  for _ in 0..extra { ends.push((rng.below(count), rng.below(count))) }
  for hub in 0..min(Int(hubs) % 4, count) {
    for _ in 0..=hub_links(ends.size) { ends.push((count - 1 - hub, rng.below(count))) }
  }

  links = ends.filter(((a, b)) => a != b).map(((a, b)) => Link {
    a,
    b,
    b_in_a: (20.0 * rng.float()).exp(),
    a_in_b: (20.0 * rng.float()).exp(),
  })

  given = List.filled_by(count, vertex => {
    if vertex == 0 or rng.below(5) == 0 { some(vec2(rng.float(), rng.float())) } else { none }
  })

  var points = copy given
  solve(links, edit points)
  placed = points.map(point => point else panic("a linked vertex wasn't placed"))
  for vertex, point in placed {
    if given[vertex] is some(fixed) {
      expect point == fixed
      continue
    }

    var sum = vec2(0.0, 0.0), total = 0.0
    for link in links {
      for (end, other, weight) in [(link.a, link.b, link.b_in_a), (link.b, link.a, link.a_in_b)] {
        if end != vertex { continue }
        sum += placed[other].scale(weight)
        total += weight
      }
    }

    expect (sum.scale(1.0 / total) - point).length() < 1e-14
  }
}

// A grid of seams with a button in each cell, which is linked to every stitch around it. Vertex 0
// is a corner.
fn quilt(columns: Size, rows: Size, stitches: Size) -> List<Link> {
  var edges = Set<((Int, Int), (Int, Int))>()
  for cell in 0..columns * rows {
    (x, y) = (cell % columns * stitches, cell / columns * stitches)
    (right, top) = (x + stitches, y + stitches)
    for i in 0..stitches {
      for level in [y, top] { edges.add(((x + i, level), (x + i + 1, level))) }
      for side in [x, right] { edges.add(((side, y + i), (side, y + i + 1))) }
      for stitch in [(x + i, y), (right, y + i), (right - i, top), (x, top - i)] {
        edges.add((stitch, (-1, cell)))
      }
    }
  }

  var numbers = Map<(Int, Int), Int>(), links = List<Link>()
  for (from, to) in edges {
    a = numbers.get_or_insert(from, numbers.size)
    b = numbers.get_or_insert(to, numbers.size)
    links.push(Link { a, b, b_in_a: 1.0, a_in_b: 1.0 })
  }

  links
}

// A graph that can be drawn flat needs about n^1.5 multiplications for its n links.
fn expect_little_work(links: [Link]) {
  var points: List<Vec2<F64>?> = List.filled(links.size, none)
  points[0] = vec2(0.0, 0.0)
  work = eliminate_all(links, points).sum(group => group.rows.size * group.front.size)
  expect work <= 5 * links.size * links.size.isqrt()
}

test "a quilt of 900 buttons with 52 links each takes little work" {
  expect_little_work(quilt(30, 30, 13))
}

type Few = Int where 1 <= it <= 24

test "any quilt takes little work, whatever its buttons' links" (
  columns: Few,
  rows: Few,
  stitches: Few,
) {
  expect_little_work(quilt(columns, rows, stitches))
}
