import ./topology { Topology }

// Why a mesh wasn't flattened.
pub type Refusal =
  | not_a_disk(Topology)
  // These two neighboring faces disagree about which side is the front.
  | mixed_winding(Int, Int)

pub Refusal is Shown {
  fn text(self) -> Text {
    match self {
      :not_a_disk(topology) => "the mesh isn't a disk: it has {topology}"
      :mixed_winding(one, other) => "faces {one} and {other} are wound in opposite directions"
    }
  }
}
