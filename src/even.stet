// Looks for a map with less overall stretch than the plain one. The search only proposes maps, and
// each is judged by the same check and the same figure as the caller gets.
import math
import vectors { Vec2 }
import ./draft { Draft, Points }
import ./fan as fans { fine_padding }
import ./layout { Layout }
import ./measures { face_area }
import ./refining { refine }
import ./relaxing { relax }
import ./rim { Rim }
import ./stretch

// Returns the best map that it finds, which may be the plain one, folded or not.
pub fn even_out(draft: Draft) -> Points {
  claim identical(result, draft.plain) or improves_on_plain(draft, result)

  refined = refined_map(draft)
  if beats_plain(draft, refined) { return refined }

  // The plain map can be the better start, as on a shallow patch of long slivers.
  relaxed = relaxed_map(draft)
  if beats_plain(draft, relaxed) { relaxed } else { draft.plain }
}

// A map's overall stretch, or none if it's folded.
pub fn figure(draft: Draft, points: Points) -> F64? {
  layout = Layout.new(points, draft.faces, draft.border, draft.outline) catch _ { return none }
  stretch.measure(layout, draft.positions).overall
}

fn beats_plain(draft: Draft, proposed: Points) -> Bool {
  reached = figure(draft, proposed) else return false
  to_beat = figure(draft, draft.plain) else return true
  reached < to_beat
}

fn refined_map(draft: Draft) -> Points {
  moved(
    draft,
    (edit rim, edit points) => refine(draft.positions, draft.faces, edit rim, edit points),
  )
}

fn relaxed_map(draft: Draft) -> Points {
  (positions, faces) = (draft.positions, draft.faces)
  mean_area = math.sum_of(faces, face => face_area(positions, face)) / F64(faces.size)
  around = fans.all(positions, faces, fine_padding * mean_area)
  moved(draft, (edit rim, edit points) => relax(around, edit rim, edit points))
}

// Lets `move` work on a copy of the plain map. No face reads the point of an unused vertex.
fn moved(draft: Draft, move: fn(edit Rim, edit List<Vec2<F64>>)) -> Points {
  var points = draft.plain.map(point => point else Vec2.zero())
  var rim = Rim.new(draft.border, draft.outline, points)
  move(edit rim, edit points)
  List.filled_by(draft.plain.size, vertex => draft.plain[vertex].map(_ => points[vertex]))
}

pub spec fn improves_on_plain(draft: Draft, points: Points) -> Bool {
  figure(draft, points) is some(reached)
    and if figure(draft, draft.plain) is some(to_beat) { reached < to_beat } else { true }
}
