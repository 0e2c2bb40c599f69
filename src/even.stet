// Looks for a map with less overall stretch than the plain one. The search only proposes maps, and
// each is judged by the same check and the same figure as the caller gets.
import math
import vectors { Vec2, Vec3 }
import ./fan as fans
import ./layout { Layout }
import ./measures { face_area }
import ./mesh { Face }
import ./outline { Outline }
import ./relaxing
import ./rim { Rim }
import ./stretch

pub data Patch { positions: [Vec3<F64>], faces: [Face], border: [Int], outline: Outline }

type Points = List<Vec2<F64>?>

// Each face is taken to be larger by this share of the mean face, so that none has no area.
const padding = 1e-6

// Returns the best map that it finds, which may be the plain one, folded or not.
pub fn Patch.even_out(self, take plain: Points) -> Points { @better(plain, @relaxed(plain)) }

// A map's overall stretch, or none if it's folded.
fn Patch.figure(self, points: Points) -> F64? {
  layout = Layout.new(points, @faces, @border, @outline) catch _ { return none }
  stretch.measure(layout, @positions).overall
}

fn Patch.better(self, take known: Points, take proposed: Points) -> Points {
  figure = @figure(proposed) else return known
  to_beat = @figure(known) else return proposed
  if figure < to_beat { proposed } else { known }
}

fn Patch.relaxed(self, start: Points) -> Points {
  mean_area = math.sum_of(@faces, face => face_area(@positions, face)) / F64(@faces.size)
  moved(start, (edit points) => {
    var rim = Rim.new(@border, @outline, points)
    relaxing.relax(fans.all(@positions, @faces, padding * mean_area), edit rim, edit points)
  })
}

// Lets `move` work on a map without optionals. No face reads the point of an unused vertex.
fn moved(start: Points, move: fn(edit List<Vec2<F64>>)) -> Points {
  var points = start.map(point => point else Vec2.zero())
  move(edit points)
  List.filled_by(start.size, vertex => start[vertex].map(_ => points[vertex]))
}
