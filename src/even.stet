// Looks for a map with less overall stretch than the plain one. The search only proposes maps, and
// each is judged by the same check and the same figure as the caller gets.
import math
import vectors { Vec2, Vec3 }
import ./fan as fans { fine_padding }
import ./layout { Layout }
import ./measures { face_area }
import ./mesh { Face }
import ./outline { Outline }
import ./refining
import ./relaxing
import ./rim { Rim }
import ./stretch

pub data Patch { positions: [Vec3<F64>], faces: [Face], border: [Int], outline: Outline }

type Points = List<Vec2<F64>?>

// Returns the best map that it finds, which may be the plain one, folded or not.
pub fn Patch.even_out(self, take plain: Points) -> Points {
  claim identical(result, old plain) or @improves_on(result, old plain)

  refined = @refined(plain)
  if @beats(refined, plain) { return refined }

  // The plain map can be the better start, as on a shallow patch of long slivers.
  relaxed = @relaxed(plain)
  if @beats(relaxed, plain) { relaxed } else { plain }
}

// A map's overall stretch, or none if it's folded.
pub fn Patch.figure(self, points: Points) -> F64? {
  layout = Layout.new(points, @faces, @border, @outline) catch _ { return none }
  stretch.measure(layout, @positions).overall
}

fn Patch.beats(self, proposed: Points, plain: Points) -> Bool {
  figure = @figure(proposed) else return false
  to_beat = @figure(plain) else return true
  figure < to_beat
}

fn Patch.refined(self, plain: Points) -> Points {
  @moved(
    plain,
    (edit rim, edit points) => refining.refine(@positions, @faces, edit rim, edit points),
  )
}

fn Patch.relaxed(self, plain: Points) -> Points {
  mean_area = math.sum_of(@faces, face => face_area(@positions, face)) / F64(@faces.size)
  around = fans.all(@positions, @faces, fine_padding * mean_area)
  @moved(plain, (edit rim, edit points) => relaxing.relax(around, edit rim, edit points))
}

// Lets `move` work on a copy of the plain map. No face reads the point of an unused vertex.
fn Patch.moved(self, plain: Points, move: fn(edit Rim, edit List<Vec2<F64>>)) -> Points {
  var points = plain.map(point => point else Vec2.zero())
  var rim = Rim.new(@border, @outline, points)
  move(edit rim, edit points)
  List.filled_by(plain.size, vertex => plain[vertex].map(_ => points[vertex]))
}

pub spec fn Patch.improves_on(self, points: Points, plain: Points) -> Bool {
  @figure(points) is some(figure)
    and if @figure(plain) is some(to_beat) { figure < to_beat } else { true }
}
