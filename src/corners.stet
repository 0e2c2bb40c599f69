// Chooses the four border vertices that go to the square's corners, when the caller names none.
// A place is an index into the border.
import math { pi }
import vectors { Vec3 }
import ./disk { Disk }
import ./ears { Ear, find_ears }
import ./mesh { Face }
import ./refusal { Refusal }
import ./seams/angles { border_angles }

// Returns four places in order, with one in each ear. `turns` says how far around the border each
// place is, from 0 to 1.
pub fn choose(disk: Disk, positions: [Vec3<F64>], faces: [Face], turns: [F64]) -> [Int; 4]
    fails Refusal {
  claim if fails { fails :three_vertex_border | :too_many_ears(_) }

  if disk.border.size < 4 { fail :three_vertex_border }
  ears = find_ears(disk)

  var ear_at: List<Int?> = List.filled(turns.size, none)
  for number, ear in ears {
    for place in ear { ear_at[place] = number }
  }

  angles = border_angles(disk.border, positions, faces, ears)
  places = candidates(ears, angles, turns)
  var best: [Int; 4]? = none, least = F64.infinity()
  for a in 0..places.size {
    for b in a + 1..places.size {
      for c in b + 1..places.size {
        for d in c + 1..places.size {
          corners = [places[a], places[b], places[c], places[d]]
          price = cost(corners, angles, turns)
          if price < least and reaches_every_ear(ears.size, corners, ear_at) {
            (best, least) = (corners, price)
          }
        }
      }
    }
  }

  best else panic("each ear has a candidate, and there are at least four")
}

fn reaches_every_ear(ear_count: Size, corners: [Int; 4], ear_at: [Int?]) -> Bool {
  for ear in 0..ear_count {
    if not corners.any(place => ear_at[place] == ear) { return false }
  }

  true
}

// The few places that are worth trying: the sharpest of all, the sharpest in each ear, and some
// that are evenly spread.
fn candidates(ears: [Ear], angles: [F64], turns: [F64]) -> List<Int> {
  var places = List.filled_by(angles.size, place => place)
  places.sort_by(place => angles[place])
  places.truncate(8)
  places.extend(ears.filter_map(ear => ear.min_by(place => angles[place])))
  for sixteenths in 0..16 {
    // This is the last place before the mark, or one that's on it but for rounding.
    places.push(turns.partition_point(turn => turn < F64(sixteenths) / 16.0 + 1e-9) - 1)
  }

  places.sort()
  places.dedup()
  places
}

// Favors corners that are sharp on the surface, up to a right angle, and sides of equal length. The
// 12 is just low enough that a rectangle keeps its own corners, however long it is.
fn cost(corners: [Int; 4], angles: [F64], turns: [F64]) -> F64 {
  var total = 0.0
  for k, place in corners {
    next = if k < 3 { turns[corners[k + 1]] } else { turns[corners[0]] + 1.0 }
    excess = next - turns[place] - 0.25
    total += max(angles[place], pi / 2.0) + 12.0 * excess * excess
  }

  total
}
