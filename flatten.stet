// Maps a disk-shaped triangle mesh onto a circle or a square, without folds.

pub module

import ./src/mesh

pub type Mesh = mesh.Mesh
pub type Face = mesh.Face
pub type MeshError = mesh.MeshError
