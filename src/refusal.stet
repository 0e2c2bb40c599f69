import ./topology { Topology }

// Why a mesh wasn't flattened.
pub type Refusal =
  | not_a_disk(Topology)
  // These two neighboring faces disagree about which side is the front.
  | mixed_winding(Int, Int)
  // This face came out flipped or collapsed, as happens at the end of a very long, thin tube.
  | folded(Int)

pub Refusal is Shown {
  fn text(self) -> Text {
    match self {
      :not_a_disk(topology) => "the mesh isn't a disk: it has {topology}"
      :mixed_winding(one, other) => "faces {one} and {other} are wound in opposite directions"
      :folded(face) => "face {face} is squeezed too small for flat coordinates to hold"
    }
  }
}
