// A caller who does what a refusal or README.md says has to end up with a map that's of some use.
import flatten { Face, FlatMap, Kind, Mesh, Outline }
import random
import vectors { Vec3, vec3 }
import ./answers { refusal_text }
import ./faces { border_of }
import ./rules { even_with_corners }
import ./samples { cells, round_label, tube, without_ears }

const split_then_even = "call split_chords and then ask for the even map"
const even_or_cut = "ask for the even map, or cut the patch shorter if that's what was refused"

test "a round label is sent to split_chords, and on to the even map" {
  mesh = round_label(1000, List.filled_by(998, i => [0, i + 1, i + 2]))
  named = [625, 875, 125, 375]
  expect flatten.onto(mesh, :square, corners: named) fails :bad_corners(:missed_ear(0, 2))
  expect refusal_text(mesh, :square, corners: named)?.contains(split_then_even) == true

  split = without_ears(mesh)
  expect flatten.onto(split, :square, corners: named) fails :folded(0)
  expect refusal_text(split, :square, corners: named)?.contains(even_or_cut) == true
  expect flatten.onto(split, :square, :even, named).overall_stretch() <= 1.2
}

test "a round label with many ears is sent to split_chords, and on to the even map" {
  var faces = List<Face>()
  for level in 0..9 {
    step = 1 << level
    for i in 0..512 / step {
      faces.push([2 * i * step, (2 * i + 1) * step, (2 * i + 2) * step % 1024])
    }
  }

  (mesh, named) = (round_label(1024, faces), [640, 896, 128, 384])
  expect flatten.onto(mesh, :square, corners: named) fails :too_many_ears(512)
  expect refusal_text(mesh, :square, corners: named)?.contains(split_then_even) == true
  expect flatten.onto(without_ears(mesh), :square, :even, named).overall_stretch() <= 1.6
}

test "a long strip with its corners at one end is sent to the even map, which keeps them" {
  (length, width, named) = each((100, 2, [1, 203, 202, 0]), (60, 3, [183, 122, 61, 0]))
  mesh = without_ears(cells(length, width, (_, _) => true))
  expect flatten.onto(mesh, :square, corners: named) fails :folded(_)
  expect refusal_text(mesh, :square, corners: named)?.contains(even_or_cut) == true
  expect even_with_corners(mesh, named).overall_stretch() <= 12.0
}

type Length = Int where 1 <= it <= 80

test "doing once what a refusal says gets a usable map, wherever the corners are" (
  length: Length,
  is_split: Bool,
  seed: u16,
) {
  strip = cells(length, 2, (_, _) => true)
  mesh = if is_split { without_ears(strip) } else { strip }

  // The corners are in order, and may be bunched together anywhere along the border.
  var rng = random.new(seed), named = [0; 4]
  border = border_of(mesh.faces)
  var place = rng.below(border.size)
  widest_step = 1 + rng.below(border.size / 4)
  for edit vertex in named {
    place += 1 + rng.below(widest_step)
    vertex = border[place % border.size]
  }

  advice = refusal_text(mesh, :square, corners: named) else return
  advised = if advice.contains("split_chords") { without_ears(mesh) } else { mesh }
  kind: Kind = if advice.contains("even map") { :even } else { :plain }
  expect flatten.onto(advised, :square, kind, named).overall_stretch() < 20.0
}

// This is README's example.
fn usable_map(mesh: Mesh, outline: Outline) -> FlatMap {
  plain = flatten.onto(mesh, outline) catch :folded(_) { return flatten.onto(mesh, outline, :even) }
  if plain.overall_stretch() > 2.0 { flatten.onto(mesh, outline, :even) } else { plain }
}

fn comes_home(map: FlatMap, position: Vec3<F64>, within: F64) -> Bool {
  map.to_flat(position) is some(spot)
    and map.to_surface(spot.flat) is some(home)
    and (home.position - position).length() < within
}

test "close rings spoil a cup's plain map, which is still returned unless it's folded" {
  expect flatten.onto(tube(2, rows: 5), :circle).overall_stretch().to_fixed(1) == "1.9"
  expect flatten.onto(tube(2, rows: 100), :circle).overall_stretch().to_fixed(0) == "883"
  expect flatten.onto(tube(3, rows: 1000), :circle) fails :folded(_)
}

test "README's example gets a usable map of a cup with close rings" {
  set_time_limit(120s)
  (length, rows, limit) = each((2, 100, 1.3), (3, 1000, 1.4), (10, 250, 2.0))
  map = usable_map(tube(length, rows: rows), :circle)
  expect map.overall_stretch() <= limit
  expect comes_home(map, vec3(0.3, 0.3, 0.0), 1e-9)
}

test "README's figures for a plain tube hold with rings half a radius apart" {
  expect comes_home(flatten.onto(tube(10), :circle), vec3(0.3, 0.3, 0.0), 1e-11)
  expect comes_home(flatten.onto(tube(30), :circle), vec3(0.3, 0.3, 0.0), 1e-4)
  expect flatten.onto(tube(40), :circle) succeeds
  expect flatten.onto(tube(45), :circle) fails :folded(_)
}
