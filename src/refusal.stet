import ./topology { Topology }

// Why a mesh wasn't flattened.
pub type Refusal =
  | not_a_disk(Topology)
  // These two neighboring faces disagree about which side is the front.
  | mixed_winding(Int, Int)
  // Every face is a line or a point, so there's nothing to measure stretch against.
  | no_area
  // The square needs a border vertex for each corner.
  | three_vertex_border
  // This many parts are each cut off by an inner edge between two border vertices. Each would
  // collapse onto a side of the square unless it had a corner, and there are only four.
  | too_many_ears(Int)
  // This face came out flipped or collapsed, as happens in the plain map of a very long, thin tube.
  | folded(Int)

pub Refusal is Shown {
  fn text(self) -> Text {
    match self {
      :not_a_disk(topology) => "the mesh isn't a disk: it has {topology}"
      :mixed_winding(one, other) => "faces {one} and {other} are wound in opposite directions"
      :no_area => "the patch has no area"
      :three_vertex_border => "a border of three vertices can't reach the square's four corners"
      :too_many_ears(ears) =>
        "the patch has {ears} ears, and the square only fits four (see split_chords)"
      :folded(face) => "face {face} is squeezed too small for flat coordinates to hold"
    }
  }
}
