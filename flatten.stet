// Maps a disk-shaped triangle mesh onto a circle or a square, without folds.

pub module

import ./src/edges { Edges }
import ./src/mesh as meshes
import ./src/refusal
import ./src/topology as topologies

pub type Mesh = meshes.Mesh
pub type Face = meshes.Face
pub type MeshError = meshes.MeshError
pub type Topology = topologies.Topology
pub type Refusal = refusal.Refusal

// Counts the pieces, borders and handles of any mesh. A vertex that no face uses isn't counted.
pub fn topology(mesh: Mesh) -> Topology { topologies.count(mesh, Edges.of(mesh.faces)) }
