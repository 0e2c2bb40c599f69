// Works out a patch's plain map, which is also where the search for an even one starts.
import vectors { Vec2, Vec3 }
import ./averages
import ./border as borders
import ./disk { Disk }
import ./frame { Frame }
import ./layout { snap }
import ./measures { face_area }
import ./mesh { Face, Mesh }
import ./named_corners { Corners }
import ./outline as outlines { Outline }
import ./refusal { Refusal }
import ./weights

// Where each vertex is, or none if no face uses it.
pub type Points = List<Vec2<F64>?>

// A patch and its plain map, before that's checked for folds.
pub data Draft {
  frame: Frame,
  // The vertices, local to the frame.
  positions: List<Vec3<F64>>,
  faces: [Face],
  // Counterclockwise from the outline's start.
  border: List<Int>,
  outline: Outline,
  plain: Points,
}

pub fn Draft.of(mesh: Mesh, outline: Outline, corners: Corners?) -> Draft fails Refusal {
  disk = Disk.of(mesh)
  frame = Frame.around(mesh)
  positions = mesh.vertices.map(vertex => frame.local(vertex))
  if mesh.faces.all(face => face_area(positions, face) == 0.0) { fail :no_area }
  border = outlines.place_border(disk, positions, mesh.faces, outline, corners)

  var points: Points = List.filled(positions.size, none)
  for (vertex, point) in border { points[vertex] = point }
  averages.solve(weights.mean_value(positions, mesh.faces, disk), edit points)

  snapped = points.map(point => point.map(p => snap(p)))
  order = border.map(placed => placed.0)
  proof borders.any_start_will_do(mesh.faces, disk.border, order)
  Draft { frame, positions, faces: mesh.faces, border: order, outline, plain: snapped }
}
