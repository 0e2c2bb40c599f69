import ./topology { Topology }

// Why a mesh wasn't flattened.
pub type Refusal =
  | not_a_disk(Topology)
  // These two neighboring faces disagree about which side is the front.
  | mixed_winding(Int, Int)
  // Every face is a line or a point, so there's nothing to measure stretch against.
  | no_area
  // The square needs a border vertex for each corner.
  | three_vertex_border
  // This many parts are each cut off by an inner edge between two border vertices. Each would
  // collapse onto a side of the square unless it had a corner, and there are only four.
  | too_many_ears(Int)
  // This face came out flipped or collapsed, as happens in the plain map of a very long, thin tube.
  | folded(Int)
  // The corners that the caller named can't be used.
  | bad_corners(CornerError)

pub type CornerError =
  // The circle has no corners.
  | on_circle
  // Each of these three holds the first named vertex that's at fault.
  | missing(Int)
  | off_border(Int)
  | repeated(Int)
  // This holds the same four vertices in the border's order, from the first that was named.
  | out_of_order([Int; 4])
  // An inner edge joins these two border vertices, and no corner comes after the first and before
  // the second. The ear between them would collapse onto a side of the square.
  | missed_ear(Int, Int)

// Splitting leaves long, thin faces, which a plain map may squeeze.
const ear_advice = "call split_chords and then ask for the even map"

pub Refusal is Shown {
  fn text(self) -> Text {
    match self {
      :not_a_disk(topology) => "the mesh isn't a disk: it has {topology}"
      :mixed_winding(one, other) => "faces {one} and {other} are wound in opposite directions"
      :no_area => "the patch has no area"
      :three_vertex_border => "a border of three vertices can't reach the square's four corners"
      :too_many_ears(ears) =>
        "the patch has {ears} ears, and the square only fits four: {ear_advice}"
      :folded(face) => "face {face} is squeezed too small for flat coordinates to hold: ask for the even map, or cut the patch shorter if that's what was refused"
      :bad_corners(error) => "{error}"
    }
  }
}

pub CornerError is Shown {
  fn text(self) -> Text {
    match self {
      :on_circle => "the circle has no corners: name none, or use the square"
      :missing(vertex) => "vertex {vertex} is named as a corner, but doesn't exist"
      :off_border(vertex) => "vertex {vertex} is named as a corner, but isn't on the border"
      :repeated(vertex) => "vertex {vertex} is named twice, but can only be on one corner"
      :out_of_order([a, b, c, d]) =>
        "the corners have to be named counterclockwise along the border, as in {a}, {b}, {c}, {d}"
      :missed_ear(from, to) =>
        "the ear between vertices {from} and {to} needs a corner: name one there, or {ear_advice}"
    }
  }
}
