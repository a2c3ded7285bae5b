// Simulates cloth that tears, for an engine that is written in C. Units are meters, kilograms and
// seconds.
import ./src/geometry { Vec3 }
import ./src/mesh { BadMesh, Mesh }

// A sheet of cloth, along with all the pieces that have been torn from it.
pub type Cloth { mesh: Mesh }

// Makes a cloth that's at rest in the given shape. Each three indices are the points of a triangle.
export fn Cloth.new(positions: [Vec3], indices: [u32]) -> Cloth fails BadMesh {
  Cloth { mesh: Mesh.new(positions, indices) }
}

// Returns where each point is now. The result is borrowed from the cloth.
export fn Cloth.positions(self) -> [Vec3] { @mesh.positions }

// Returns the points of each triangle as they are now. The result is borrowed from the cloth.
export fn Cloth.indices(self) -> [u32] { @mesh.indices }
