// Places each free vertex at a weighted average of its neighbors.
//
// This is sparse Gaussian elimination. A vertex is removed by substituting its average into those
// of its neighbors, which leaves them averages too. Nothing is subtracted, so no digits cancel, and
// tiny triangles survive that an iterative solver's error would flip. Vertices with the fewest
// neighbors go first, and the weights are kept in dense blocks (the multifrontal method).
import math
import vectors { Vec2, vec2 }

// How hard a neighbor pulls on a vertex. That's all that a weight means in src/.
pub type Weight = F64 where it > 0.0 and it.is_finite()

// An edge, with the weight of each end in the other's average.
pub data Link { a: Int, b: Int, b_in_a: Weight, a_in_b: Weight }

// A vertex with more links than this is a hub, like the tip of a cone. Keeping its list of blocks
// up to date would take quadratic time, so it has none until all the others have been eliminated.
// The hubs then share one dense block, so the limit grows with the graph, to keep them few.
fn hub_links(all_links: Size) -> Size { max(50, all_links.isqrt()) }

// Fills in each point that's none and has a link. Each has to be connected to a given point.
pub fn solve(links: [Link], edit points: [Vec2<F64>?]) {
  for group in reverse eliminate_all(links, points) { group.place(edit points) }
}

fn eliminate_all(links: [Link], points: [Vec2<F64>?]) -> List<Solved> {
  var system = System.new(links, points), solved = List<Solved>()
  while system.queue.pop() is some(vertex) { solved.push(system.eliminate(vertex)) }
  system.release_hubs()
  while system.queue.pop() is some(vertex) { solved.push(system.eliminate(vertex)) }
  solved
}

// Weights among a few vertices, with a row for each. A vertex's average is the sum of its rows in
// all of its blocks, and of its anchor.
data Block { members: List<Int>, weights: List<F64>, hubs: List<Int> = [] }

// What the given points add to an average: their total weight, and their weighted x and y.
type Anchor = [F64; anchor_size]

const anchor_size = 3

// A vertex's row in a front has a weight for each vertex of the front, and then its anchor.
fn row_width(front_size: Size) -> Int { front_size + anchor_size }

type System {
  blocks: List<Block> = [],
  blocks_of: List<List<Int>>,
  anchors: List<Anchor>,
  is_hub: List<Bool>,
  queue: Queue,
  // Scratch space: each vertex's place in the front, and how many of a block's members are there.
  places: List<Int?>,
  overlaps: List<Int> = [],
}

fn System.new(links: [Link], points: [Vec2<F64>?]) -> System {
  var link_counts = List.filled(points.size, 0)
  for link in links {
    for end in [link.a, link.b] { link_counts[end] += Int(points[end] is none) }
  }

  limit = hub_links(links.size)
  var system = System {
    blocks_of: List.filled(points.size, List<Int>()),
    anchors: List.filled(points.size, [0.0; anchor_size]),
    is_hub: link_counts.map(count => count > limit),
    queue: Queue { degrees: List.filled(points.size, none) },
    places: List.filled(points.size, none),
  }

  for link in links {
    match (points[link.a], points[link.b]) {
      (none, none) => system.add(Block {
        members: [link.a, link.b],
        weights: [0.0, link.b_in_a, link.a_in_b, 0.0],
      })
      (none, some(b)) => system.anchor(link.a, b, link.b_in_a)
      (some(a), none) => system.anchor(link.b, a, link.a_in_b)
      (some(_), some(_)) => {}
    }
  }

  for vertex, count in link_counts {
    if 0 < count <= limit { system.queue.set(vertex, system.blocks_of[vertex].size) }
  }

  system
}

fn System.add(edit self, take block: Block) {
  for vertex in block.members {
    if @is_hub[vertex] { block.hubs.push(vertex) } else { @blocks_of[vertex].push(@blocks.size) }
  }

  @blocks.push(block)
  @overlaps.push(0)
}

// Makes the hubs ordinary vertices, once they're all that's left.
fn System.release_hubs(edit self) {
  for index, edit block in @blocks {
    for hub in block.hubs { @blocks_of[hub].push(index) }
    block.hubs.clear()
  }

  for vertex, edit is_hub in @is_hub {
    if replace(edit is_hub, false) { @queue.set(vertex, @blocks_of[vertex].size) }
  }
}

fn System.anchor(edit self, vertex: Int, point: Vec2<F64>, weight: F64) {
  add_scaled(edit @anchors[vertex], [1.0, point.x, point.y], weight)
}

// Eliminates a vertex, along with those of its neighbors that touch nothing that it doesn't.
fn System.eliminate(edit self, vertex: Int) -> Solved {
  var front = @open_front(vertex)
  absorbed = @absorb_blocks(front)

  // The vertices that have no blocks left are the pivots, and they go first.
  front.sort_by(member => not @is_pivot(member))
  pivots = front.count(member => @is_pivot(member))
  var rows = @assemble(front, absorbed)
  width = row_width(front.size)
  substitute(edit rows, front.size, pivots)

  var rest = Block { members: copy front[pivots..], weights: [] }
  for place in pivots..front.size {
    row = rows[place * width..(place + 1) * width]
    rest.weights.extend(row[pivots..front.size])
    @anchors[front[place]].copy_from(row[front.size..])
  }

  @close_front(front, pivots)
  if rest.members.size > 0 { @add(rest) }
  Solved { front, rows: copy rows[..pivots * width] }
}

fn System.is_pivot(self, vertex: Int) -> Bool {
  @blocks_of[vertex].is_empty() and not @is_hub[vertex]
}

// Returns the front, which is a vertex and all that share a block with it.
fn System.open_front(edit self, vertex: Int) -> List<Int> {
  var front: List<Int> = [vertex]
  @places[vertex] = 0
  for block in @blocks_of[vertex] {
    for member in @blocks[block].members {
      if @places[member] is not none { continue }
      @places[member] = front.size
      front.push(member)
    }
  }

  front
}

// Removes the blocks that lie wholly in the front, and returns them.
fn System.absorb_blocks(edit self, front: [Int]) -> List<Block> {
  var inside = List<Int>()
  for member in front {
    for block in @blocks_of[member] {
      if @overlaps[block] == 0 {
        @overlaps[block] = @blocks[block].hubs.count(hub => @places[hub] is not none)
      }

      @overlaps[block] += 1
      if @overlaps[block] == @blocks[block].members.size { inside.push(block) }
    }
  }

  for member in front {
    @blocks_of[member].retain(block => @overlaps[block] < @blocks[block].members.size)
  }

  inside.map(block => replace(edit @blocks[block], Block { members: [], weights: [] }))
}

// Adds up the blocks in a matrix, which has a row for each vertex of the front.
fn System.assemble(edit self, front: [Int], blocks: [Block]) -> List<F64> {
  width = row_width(front.size)
  var rows = List.filled(front.size * width, 0.0)
  for place, member in front {
    @places[member] = place
    rows[place * width + front.size..(place + 1) * width].copy_from(@anchors[member])
  }

  for block in blocks {
    places = block.members.map(member => @places[member] else panic("the block is in the front"))
    for i, place in places {
      edit row = rows[place * width..(place + 1) * width]
      weights = block.weights[i * places.size..(i + 1) * places.size]
      for j, column in places { row[column] += weights[j] }
    }
  }

  rows
}

// Updates the queue, and clears the scratch space. A degree is only an upper bound, since a
// neighbor may be in several blocks, but it only decides the order of the work.
fn System.close_front(edit self, front: [Int], pivots: Size) {
  for member in front[..pivots] { @queue.remove(member) }
  for member in front[pivots..] {
    if @is_hub[member] { continue }
    outside = @blocks_of[member].sum(block => @blocks[block].members.size - @overlaps[block])
    @queue.set(member, front.size - pivots - 1 + outside)
  }

  for member in front {
    @places[member] = none
    for block in @blocks_of[member] { @overlaps[block] = 0 }
  }
}

// Substitutes each of the first `pivots` rows into the rows below it, and scales it to a total
// weight of 1. A vertex's weight in its own average makes no difference, so it's never read.
simd fn substitute(edit rows: [F64], size: Size, pivots: Size) {
  width = row_width(size)
  for place in 0..size {
    start = place * width
    for pivot in 0..min(place, pivots) {
      weight = rows[start + pivot]
      add_scaled(
        edit rows[start..][pivot + 1..width],
        rows[..start][pivot * width + pivot + 1..(pivot + 1) * width],
        weight,
      )
    }

    if place < pivots {
      // The last term is the anchor's total weight.
      total = math.sum(rows[start + place + 1..start + size + 1])
      for edit weight in rows[start + place + 1..start + width] { weight /= total }
    }
  }
}

inline fn add_scaled(edit sums: [F64], terms: [F64], factor: F64) {
  require sums.size == terms.size

  for i in 0..sums.size { sums[i] += factor * terms[i] }
}

// The rows of a front's pivots, each of which is an average of the vertices that follow it.
data Solved { front: List<Int>, rows: List<F64> }

fn Solved.place(self, edit points: [Vec2<F64>?]) {
  size = @front.size
  width = row_width(size)
  for pivot in reverse 0..@rows.size / width {
    row = @rows[pivot * width..(pivot + 1) * width]
    [_, x, y] = row[size..] else panic("a row ends with an anchor")
    var point = vec2(x, y)
    for place in pivot + 1..size {
      neighbor = points[@front[place]] else panic("vertices that were eliminated later are placed")
      point += neighbor.scale(row[place])
    }

    points[@front[pivot]] = point
  }
}

// The vertices that are left, by degree. One whose degree changes leaves a stale entry behind.
type Queue { degrees: List<Int?>, buckets: List<List<Int>> = [], lowest: Int = 0 }

fn Queue.set(edit self, vertex: Int, degree: Size) {
  @degrees[vertex] = degree
  @buckets.grow_to(degree + 1, [])
  @buckets[degree].push(vertex)
  @lowest = min(@lowest, degree)
}

fn Queue.remove(edit self, vertex: Int) { @degrees[vertex] = none }

fn Queue.pop(edit self) -> Int? {
  while @lowest < @buckets.size {
    match @buckets[@lowest].pop() {
      some(vertex) => if @degrees[vertex] == @lowest { return vertex }
      none => @lowest += 1
    }
  }

  none
}
