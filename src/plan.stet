// What stays the same all through one step.
import ./bending
import ./fabric { Fabric }
import ./material { Material }
import ./mesh { Mesh }
import ./particle { Particle }
import ./passes { Passes }
import ./pieces { Pieces }
import ./scene { Scene }
import ./spheres { Ball }

pub data Plan {
  // The cloth, as the step begins.
  mesh: read Mesh,
  fabric: read Fabric,
  pieces: read Pieces,
  material: Material,
  scene: Scene,
  passes: Passes,
}

// `is_snagged` is for each piece.
pub fn Plan.new(
  mesh: Mesh,
  fabric: Fabric,
  pieces: Pieces,
  material: Material,
  scene: Scene,
  is_snagged: [Bool],
) -> Plan {
  passes = Passes.plan(mesh, fabric, pieces, scene.pins, is_snagged, material.pin_passes)
  Plan { mesh, fabric, pieces, material, scene, passes }
}

pub fn Plan.substep_seconds(self) -> F64 { F64(@scene.seconds) / F64(@material.substeps) }

// Returns the spheres as they are after this many substeps.
pub fn Plan.balls_at(self, substep: u32) -> List<Ball> {
  spheres.balls_at(@scene.spheres, substep, @material.substeps)
}

// Makes one substep's corrections to the cloth's bending and stretching. `stiffening` is how many
// times harder it is to bend than its material.
pub fn Plan.correct_shape(self, edit particles: [Particle], stiffening: F64 = 1.0) {
  seconds = @substep_seconds()
  bend_firmness = @material.bend_stiffness * seconds * seconds

  // Two triangles share most edges, so each side has half of the stiffness.
  stretch_firmness = @material.stretch_stiffness / 2.0 * seconds * seconds
  bending.correct(edit particles, @fabric.hinges, stiffening * bend_firmness)
  @passes.correct(edit particles, stretch_firmness)
}
