// Why sorting the sides and cutting them into runs finds each edge's faces.
part of edges

// Each side is there once, in any order.
spec fn are_all_sides(faces: [Face], sides: [Side]) -> Bool {
  sides.all_distinct(side => side.index)
    and (every side in sides { is_side(faces, side) })
    and (every side: Side {
      if is_side(faces, side) { sides.has(side) }
    })
    and every a: Int {
      every b: Int {
        if a < b {
          sides.count(side => side.edge() == (a, b)) == faces_at(faces, a, b)
        }
      }
    }
}

spec fn is_by_edge(sides: [Side]) -> Bool {
  every j in 0..sides.size {
    every i in 0..j { sides[i].edge() <= sides[j].edge() }
  }
}

proof fn runs_are_whole(sides: [Side], runs: [List<Side>]) {
  require is_by_edge(sides), runs == sides.chunks_by(side => side.edge())
  decreases sides.size

  claim every run in runs { run.size > 0 and sides.has(run[0]) }
  claim every run in runs { run == sides.filter(side => side.edge() == run[0].edge()) }
  claim every side in sides {
    any run in runs { run.has(side) }
  }

  claim runs.all_distinct(run => run[0].edge())

  if sides.size == 0 { return }
  first = runs[0]
  rest = sides[first.size..]
  prove sides == first + rest
  prove rest.size == 0 or rest[0].edge() != sides[0].edge()
  runs_are_whole(rest, runs[1..])
  prove every run in runs { run == sides.filter(side => side.edge() == run[0].edge()) } by {
    if run[0].edge() == sides[0].edge() {
      filter_all(first, side => side.edge() == run[0].edge())
    } else {
      filter_none(first, side => side.edge() == run[0].edge())
    }
  }
}

proof fn runs_are_edges(faces: [Face], sides: [Side], runs: [List<Side>]) {
  require every face in faces { has_three_vertices(face) }
  require are_all_sides(faces, sides),
    is_by_edge(sides),
    runs == sides.chunks_by(side => side.edge())

  claim every run in runs { is_edge(faces, run) }
  claim every side: Side {
    if is_side(faces, side) {
      any run in runs { run.has(side) }
    }
  }

  claim runs.all_distinct(run => run[0].edge())
  claim every edge: (Int, Int) {
    if edge.0 < edge.1 and faces_at(faces, edge.0, edge.1) > 0 {
      any run in runs {
        run[0].edge() == edge and run.size == faces_at(faces, edge.0, edge.1)
      }
    }
  }

  runs_are_whole(sides, runs)
  prove every run in runs { is_edge(faces, run) } by {
    sides_of_edge(faces, sides, run[0].edge().0, run[0].edge().1, run)
  }

  prove every edge: (Int, Int) {
    if edge.0 < edge.1 and faces_at(faces, edge.0, edge.1) > 0 {
      any run in runs {
        run[0].edge() == edge and run.size == faces_at(faces, edge.0, edge.1)
      }
    }
  } by {
    prove any side in sides { side.edge() == edge }
  }
}

proof fn sides_of_edge(faces: [Face], sides: [Side], a: Int, b: Int, run: [Side]) {
  require are_all_sides(faces, sides), a < b, run.size > 0
  require run == sides.filter(side => side.edge() == (a, b))

  claim is_edge(faces, run)

  prove run.size == faces_at(faces, a, b)
}

// These are the sides of one edge.
spec fn is_edge(faces: [Face], run: [Side]) -> Bool {
  run.size > 0
    and run.all_distinct(side => side.index)
    and run[0].edge().0 < run[0].edge().1
    and run.size == faces_at(faces, run[0].edge().0, run[0].edge().1)
    and every side in run {
      is_side(faces, side)
        and side.edge() == run[0].edge()
        and faces_at(faces, side.from, side.to) == run.size
    }
}

// An edge's count includes each of these three that's a different face of it.
pub proof fn faces_at_least(faces: [Face], a: Int, b: Int, i: Int, j: Int, k: Int) {
  decreases faces.size

  claim faces_at(faces, a, b)
    >= Int(has_edge(faces, i, a, b))
      + Int(j != i and has_edge(faces, j, a, b))
      + Int(k != i and k != j and has_edge(faces, k, a, b))

  if faces.size > 0 { faces_at_least(faces[..faces.size - 1], a, b, i, j, k) }
}

pub spec fn has_edge(faces: [Face], face: Int, a: Int, b: Int) -> Bool {
  0 <= face < faces.size and faces[face].has(a) and faces[face].has(b)
}
