// Finds the parts of a disk that each need a corner of the square. A chord is an inner edge that
// joins two border vertices, and a place is an index into the border.
import ./disk { Disk }
import ./refusal { Refusal }

// The places between the ends of a chord, if no other chord ends among them. With no corner in an
// ear, its chord would lie along a side of the square, and the ear would collapse. There's an ear
// on each side of any chord, so a corner in each ear keeps every chord off the sides.
pub type Ear = List<Int>

// Fails if there are more than the square has corners for.
pub fn find_ears(disk: Disk) -> List<Ear> fails Refusal {
  size = disk.border.size
  chords = Set.of(disk.chords().flat_map(((a, b)) => [(a, b), (b, a)]))
  var ends = chords.map(((a, _)) => a).sorted(), ears = List<Ear>()
  ends.dedup()
  for i, start in ends {
    end = ends[(i + 1) % ends.size]
    if chords.has((start, end)) {
      ears.push(List.filled_by((end - start).floor_mod(size) - 1, k => (start + 1 + k) % size))
    }
  }

  if ears.size > 4 { fail :too_many_ears(ears.size) }
  ears
}
