import /tests/samples { grid_faces, joined, moebius_faces, torus_faces }
import ./topology { Topology }

test "the border follows the winding of the faces" {
  faces = grid_faces(2, 2, (x, y) => 3 * y + x)
  expect Disk.of(joined(faces)).border == [0, 1, 2, 5, 8, 7, 6, 3]
  expect Disk.of(joined(faces.map(([a, b, c]) => [c, b, a]))).border == [0, 3, 6, 7, 8, 5, 2, 1]
}

test "a mesh that isn't a disk is refused with its counts" {
  expect Disk.of(joined([])) fails :not_a_disk(Topology { pieces: 0, borders: 0, handles: 0, .. })
  expect Disk.of(joined(torus_faces()[1..])) fails :not_a_disk(Topology {
    pieces: 1,
    borders: 1,
    handles: 1,
    ..,
  })

  expect Disk.of(joined(moebius_faces())) fails :not_a_disk(Topology {
    pieces: 1,
    borders: 1,
    handles: 0,
    twists: 1,
    ..,
  })
}

test "a disk with a face that's turned over is refused" {
  expect Disk.of(joined([[0, 1, 2], [0, 2, 3], [0, 4, 3]])) fails :mixed_winding(1, 2)
}
