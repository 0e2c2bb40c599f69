// Traces a disk's border, and says what it means for a list of vertices to be that border.
import ./edges { Side }
import ./mesh { Face, runs_along }

// Joins the sides end to end, starting from the lowest vertex. A disk's always make one loop, but
// only its counts say so, and they aren't proved. So this checks.
pub fn trace(sides: [Side]) -> List<Int> {
  claim is_loop(result)
  claim every from: Int {
    every to: Int {
      has_step(result, from, to) == sides.any(side => side.from == from and side.to == to)
    }
  }

  var next = Map.of(sides, side => (side.from, side.to))
  if next.size != sides.size { panic("a disk's border doesn't touch itself") }
  first = next.keys().min() else panic("a disk has a border")
  spec whole = next
  prove every side in sides { whole.get(side.from) == side.to }
  var vertex = first, border = List<Int>()
  while next.swap_remove(vertex) is some(following) {
    decreases next.size
    invariant border.all_distinct(each => each)
    invariant every key: Int {
      next.get(key) == if border.has(key) { none } else { whole.get(key) }
    }

    invariant if border.is_empty() { vertex == first } else { border[0] == first }
    invariant every i in 0..border.size {
      whole.get(border[i]) == if i + 1 < border.size { border[i + 1] } else { vertex }
    }

    border.push(vertex)
    vertex = following
  }

  if vertex != first or not next.is_empty() or border.size < 3 {
    panic("a disk's border is one loop")
  }

  prove every i in 0..border.size { whole.get(border[i]) == after(border, i) }
  prove every side in sides { border.has(side.from) }
  prove every side in sides { has_step(border, side.from, side.to) }
  border
}

// The list has each vertex of the mesh's border once, in the order that the faces run along it.
pub spec fn is_border_of(faces: [Face], border: [Int]) -> Bool {
  is_loop(border) and every from: Int {
    every to: Int {
      has_step(border, from, to) == is_border_edge(faces, from, to)
    }
  }
}

// A face runs along this edge, and none runs back.
pub spec fn is_border_edge(faces: [Face], from: Int, to: Int) -> Bool {
  faces.any(face => runs_along(face, from, to))
    and not faces.any(face => runs_along(face, to, from))
}

pub spec fn is_loop(border: [Int]) -> Bool {
  border.size >= 3 and border.all_distinct(vertex => vertex)
}

pub spec fn has_step(border: [Int], from: Int, to: Int) -> Bool {
  any i in 0..border.size { border[i] == from and after(border, i) == to }
}

pub spec fn after(border: [Int], i: Int) -> Int {
  require 0 <= i < border.size

  if i + 1 < border.size { border[i + 1] } else { border[0] }
}

// The same loop, from any starting place.
pub spec fn is_rotation(rotated: [Int], border: [Int]) -> Bool {
  any start in 0..=border.size { rotated == border[start..] + border[..start] }
}

pub proof fn any_start_will_do(faces: [Face], border: [Int], rotated: [Int]) {
  require is_border_of(faces, border), is_rotation(rotated, border)

  claim is_border_of(faces, rotated)
}
