// Simulates cloth that tears, for an engine that is written in C. Units are meters, kilograms and
// seconds.
import ./src/cutting
import ./src/fabric { Fabric }
import ./src/geometry { Vec3, Vector, narrow }
import ./src/material { BadMaterial, Material, is_good_material }
import ./src/mesh {
  BadMesh, Change, Mesh, Split, edited, ends, is_good_mesh, only_follows, span, spans,
}
import ./src/panels { Panels }
import ./src/particle { Motion }
import ./src/piece_rules { are_pieces, keeps_together, reports, reports_pins }
import ./src/pieces { Piece, Pieces }
import ./src/plan { Plan }
import ./src/repainting { BadRepaint, PointStrength, is_first_fault, is_good_repaint }
import ./src/scene { BadStep, Pin, Scene, can_hold, is_good_scene, is_pinned_in_sphere }
import ./src/snags { PinHistory, Snags }
import ./src/solver
import ./src/spheres
import ./src/strain { Strain }
import ./src/strengths { Strengths }
import ./src/tailoring { BadTailoring, Tailoring, is_good_tailoring }
import ./src/tailoring_rules { are_panels, is_seam_strength, own_strength, repainted_strength }
import ./src/tear_rules { are_beside, is_called_for, is_loose, keeps_panels_whole, tears_or_waits }

// A sheet of cloth, along with all the pieces that have been torn from it.
pub type Cloth {
  material: Material,
  mesh: Mesh,
  fabric: Fabric,
  motions: List<Motion>,
  pin_history: PinHistory,
  strengths: Strengths,
  panels: Panels,
  strain: Strain,
  pieces: Pieces,
  // How far the wind has carried its gusts.
  drift: Vector = Vector.zero(),
}
  claim @motions.size == @mesh.positions.size
  claim @pin_history.partings.size == @mesh.positions.size
  claim @fabric.rest_lengths.size == @mesh.indices.size
  claim @strengths.own.size == @mesh.positions.size
  claim @strain.sides.size == @mesh.indices.size
    and @strain.ticks_to_tear == @material.ticks_to_tear
  claim @panels.fits(@mesh)
  // Two triangles have the same piece number exactly if they hang together.
  claim are_pieces(@pieces.numbers, @mesh.indices)
  claim every method {
    identical(@material, old @material)
      and @panels.numbers == old @panels.numbers
      and identical(@fabric.rest_lengths, old @fabric.rest_lengths)
      and identical(@fabric.rest_positions, old @fabric.rest_positions)
  }

// Why a cloth couldn't be made.
pub type BadCloth = mesh(BadMesh) | material(BadMaterial) | tailoring(BadTailoring)

// What one step did.
pub data Tick {
  // Where each point is now, including the new ones.
  positions: List<Vec3>,
  // The new points, which are the last of `positions`, in order.
  splits: List<Split>,
  changes: List<Change>,
  // The pieces that separated in this step.
  pieces: List<Piece>,
}

// Returns the material of a light banner, as a start for your own.
export fn default_material() -> Material { Material {} }

// Makes a cloth that's at rest in the given shape. Each three indices are the points of a triangle.
export fn Cloth.new(positions: [Vec3], indices: [u32], material: Material) -> Cloth fails BadCloth {
  // Good input is accepted, and nothing else is.
  claim succeeds == (is_good_material(material) and is_good_mesh(positions, indices))

  claim if succeeds {
    result.is_made_from(positions, indices, material, Tailoring {})
  }

  Cloth.new_tailored(positions, indices, material, Tailoring {})
}

// Makes a cloth as Cloth.new does, but with painted strengths, seams, both or neither.
export fn Cloth.new_tailored(
  positions: [Vec3],
  indices: [u32],
  material: Material,
  tailoring: Tailoring,
) -> Cloth fails BadCloth {
  // Good input is accepted, and nothing else is.
  claim succeeds
    == (is_good_material(material)
      and is_good_mesh(positions, indices)
      and is_good_tailoring(tailoring, positions.size, indices))

  claim if succeeds { result.is_made_from(positions, indices, material, tailoring) }

  material.check() catch problem { fail :material(problem) }
  mesh = Mesh.new(positions, indices) catch problem { fail :mesh(problem) }
  tailoring.check(mesh) catch problem { fail :tailoring(problem) }
  motions =
    positions.map(position => Motion { position: position.widen(), velocity: Vector.zero() })
  Cloth {
    material,
    strengths: Strengths.new(mesh, material, tailoring),
    fabric: Fabric.new(mesh, material),
    panels: Panels.new(mesh, tailoring.seams),
    pieces: Pieces.new(mesh),
    mesh,
    motions,
    pin_history: PinHistory.new(positions.size),
    strain: Strain.new(indices.size, material.ticks_to_tear),
  }
}

// Whether a cloth has just what it was given. Strain is measured against that shape, and none has
// been recorded yet.
spec fn Cloth.is_made_from(
  self,
  positions: [Vec3],
  indices: [u32],
  material: Material,
  tailoring: Tailoring,
) -> Bool {
  identical(@positions(), positions)
    and @indices() == indices
    and identical(@material, material)
    and are_panels(@panels.numbers, indices, tailoring.seams)
    and (every recent in @strain.sides { recent.lengths.is_empty() })
    and (every point, own in @strengths.own {
      identical(own, own_strength(point, material, tailoring))
        and is_seam_strength(@strengths.seams[point], point, tailoring.seams)
    })
    and every side, point in indices {
      identical(@fabric.rest_lengths[side], span(positions, ends(indices, side)))
        and identical(@fabric.rest_positions[side], positions[point])
    }
}

// Gives these points new strengths of their own, as if they had been painted so. Seams keep theirs.
// If a point is listed twice, the last entry counts. The ticks that have already passed are judged
// by the new strengths too, so taut cloth that's weakened may tear in the next step.
export fn Cloth.repaint(edit self, entries: [PointStrength]) fails BadRepaint {
  // A good list is accepted. Any other is refused for its first fault, and changes nothing.
  claim succeeds == is_good_repaint(entries, (old self).positions().size)
  claim if fails BadRepaint(fault) {
    is_first_fault(fault, entries, @positions().size) and identical(self, old self)
  }

  claim if succeeds {
    every point, own in @strengths.own {
      identical(own, repainted_strength(point, (old @strengths.own)[point], entries))
    }
  }

  // It changes only the points' own strengths. So it moves nothing, makes and closes no tear, and
  // forgets no strain.
  claim identical(self, Cloth { ..old self, strengths: @strengths })
  claim identical(@strengths.seams, old @strengths.seams)

  repainting.check(entries, @mesh.positions.size)
  @strengths.repaint(entries)
}

// Advances the cloth by one tick.
export fn Cloth.step(edit self, scene: Scene) -> Tick fails BadStep {
  spec before = (old self).indices()
  spec first_new = (old self).positions().size

  // ---- The brief's three rules ----

  // Tearing never changes the number of triangles, or leaves one pointing at a missing point.
  claim @indices().size == before.size and every point in @indices() { point < @positions().size }

  // A point splits only at a pull that's due. And it does tear there: a side that's due at a point
  // that can split is parted, unless it waits for a split beside it that it doesn't outrank.
  claim if succeeds {
    positions = result.positions[..first_new]
    due = (old self).due_at(positions)
    (splits, after, fabric, panels) = (result.splits, @indices(), old @fabric, @panels.numbers)
    (every split in splits {
      is_called_for(split, due, positions, before, after, fabric, panels)
    })
      and every pull in due {
        is_loose(before, pull)
          or tears_or_waits(pull, due, splits, positions, before, after, fabric, panels)
      }
  }

  // Pinned points stay exactly where the caller puts them.
  claim if succeeds {
    every pin in scene.pins { result.positions[pin.point] == pin.position }
  }

  // ---- Refusals ----

  // A bad scene is refused. A good one is accepted, unless a point would go out of range.
  claim is_good_scene(scene, first_new) == (succeeds or fails :overflow)
  claim if fails :overflow { (old self).would_overflow(scene) }

  // A step that's refused changes nothing.
  claim if fails { identical(self, old self) }

  // ---- What the engine is told ----

  claim if succeeds { identical(result.positions, @positions()) }
  claim every position in @positions() { position.is_finite() }
  claim if succeeds {
    @positions().size == first_new + result.splits.size
      and every index, split in result.splits { split.point == first_new + index }
  }

  // An engine that applies the splits and changes has the same mesh, with its textures in place.
  claim if succeeds {
    @indices() == edited(before, result.changes)
      and only_follows(before, @indices(), result.splits)
      and every change in result.changes { change.corner < @indices().size }
  }

  // A step reports just the pieces that it frees, each with its triangles, and under a number that
  // no piece has had before. So none is reported twice.
  claim if succeeds { reports(result.pieces, old @pieces, @pieces) }
  claim if succeeds {
    reports_pins(result.pieces, @piece_numbers(), @indices(), scene.pins)
  }

  // ---- How a point splits ----

  // A stitched point only ever parts along its seams.
  claim keeps_panels_whole(before, @indices(), @panels.numbers)

  // Both points of a split keep a triangle, and no triangle is split at two points at once.
  claim if succeeds {
    every index, split in result.splits {
      @indices().has(split.point) and @indices().has(split.source) and every earlier in 0..index {
        not are_beside(before, result.splits[earlier].source, split.source)
      }
    }
  }

  // A new point starts at its source and moves as that did, unless it has a sphere to leave.
  claim if succeeds {
    every split in result.splits {
      is_pinned_in_sphere(split.source, scene)
        or (identical(result.positions[split.point], result.positions[split.source])
          and identical(@motions[split.point], @motions[split.source])
          and identical(@pin_history.partings[split.point], @pin_history.partings[split.source]))
    }
  }

  // ---- What later steps will go by ----

  // A step changes no point's strengths, and a new point gets those that its source has.
  claim if succeeds { @strengths.are_inherited(old @strengths, result.splits) }

  // Each side's strain goes by its lengths in the positions that the engine has been given.
  claim if succeeds {
    every side, recent in @strain.sides {
      length = span(result.positions, ends(before, side))
      identical(recent.lengths, (old @strain.sides)[side].lengths + [length])
    }
  }

  scene.check(@mesh.positions.size)
  snags = Snags.find(@pin_history, @mesh, @pieces, scene.pins)
  plan = Plan.new(@mesh, @fabric, @pieces, @material, scene, snags.is_snagged)
  var motions = solver.advance(@motions, plan, @drift)
  var mesh = @mesh
  mesh.move_to(final_positions(motions, scene.pins))

  lengths = mesh.lengths()
  due = @strain.due(lengths, @fabric.rest_lengths, @strengths, mesh, @panels)
  spec untorn = mesh

  // These are the pulls that the claims mean. Saying so here makes their proof much quicker.
  prove due == @due_at(untorn.positions)

  tears = cutting.tear(edit mesh, @fabric, @panels, due)
  start_new_points(edit mesh, edit motions, tears.splits, scene)
  prove identical(mesh.positions[..untorn.positions.size], untorn.positions)

  // Tearing never joins triangles that were apart, so each new piece has one parent.
  prove keeps_together(@pieces.numbers, mesh.indices)

  // Nothing can fail from here on, so a step that's refused has changed nothing.
  @mesh = mesh
  @motions = motions
  @pin_history = take snags.history
  @strain.record(lengths)
  @drift += scene.wind.velocity.widen() * scene.seconds

  var pieces = List<Piece>()
  if not tears.splits.is_empty() {
    @fabric.follow_tears(@mesh)
    @panels.follow_tears(@mesh)
    @pin_history.follow_tears(tears.splits)
    @strengths.follow_tears(tears.splits)
    pieces = @pieces.follow_tears(@mesh, scene.pins)
  }

  Tick { positions: @mesh.positions, splits: tears.splits, changes: tears.changes, pieces }
}

// Returns the pulls that are due, if the next tick ends with the points here.
spec fn Cloth.due_at(self, positions: [Vec3]) -> [Int] {
  require positions.size == @positions().size

  lengths = spans(positions, @indices())
  range_list(0, 2 * lengths.size).filter(
    pull => @strain.is_due(
      pull,
      lengths,
      @fabric.rest_lengths,
      @strengths,
      @indices(),
      @panels.numbers,
    )
  )
}

// Whether the solver would put an unpinned point beyond what 32 bits can express, or a pin is in a
// sphere whose way out is that far.
spec fn Cloth.would_overflow(self, scene: Scene) -> Bool {
  snags = Snags.find(@pin_history, @mesh, @pieces, scene.pins)
  plan = Plan.new(@mesh, @fabric, @pieces, @material, scene, snags.is_snagged)
  motions = solver.advance(@motions, plan, @drift)
  is_out_of_range(motions, scene.pins) or any pin in scene.pins { has_no_way_out(pin, scene) }
}

spec fn is_out_of_range(motions: [Motion], pins: [Pin]) -> Bool {
  any point, motion in motions {
    not narrow(motion.position).is_finite() and every pin in pins { pin.point != point }
  }
}

spec fn has_no_way_out(pin: Pin, scene: Scene) -> Bool {
  spheres.way_out(pin.position, scene.spheres) is some(place) and not narrow(place).is_finite()
}

// Returns where each point is now. The result is borrowed from the cloth.
export fn Cloth.positions(self) -> [Vec3] { @mesh.positions }

// Returns the points of each triangle as they are now. The result is borrowed from the cloth.
export fn Cloth.indices(self) -> [u32] { @mesh.indices }

// Returns the number of the piece that each triangle is in. The result is borrowed from the cloth.
export fn Cloth.piece_numbers(self) -> [u32] {
  claim result == @pieces.numbers and are_pieces(result, @indices())

  @pieces.numbers
}

// Rounds the solver's positions for the engine. A pin's is copied, so that no rounding can move it.
fn final_positions(motions: [Motion], pins: [Pin]) -> List<Vec3> fails BadStep {
  proved require can_hold(pins, motions.size)
  claim if is_out_of_range(motions, pins) { fails :overflow } else { succeeds }
  claim if succeeds {
    every position in result { position.is_finite() }
  }

  claim if succeeds {
    result.size == motions.size and every pin in pins { result[pin.point] == pin.position }
  }

  var positions = motions.map(motion => narrow(motion.position))
  for index, pin in pins {
    invariant every done in pins[..index] { positions[done.point] == done.position }
    invariant every point, motion in motions {
      identical(positions[point], narrow(motion.position))
        or any done in pins[..index] { done.point == point }
    }

    positions[pin.point] = pin.position
  }

  if not positions.all(position => position.is_finite()) { fail :overflow }
  positions
}

// Gives each new point the motion of its source. A pin may hold that inside a sphere, but the new
// point isn't pinned, so it has to leave.
fn start_new_points(edit mesh: Mesh, edit motions: List<Motion>, splits: [Split], scene: Scene)
    fails BadStep {
  spec first = (old motions).size
  proved require mesh.positions.size == motions.size + splits.size
  proved require every index, split in splits {
    split.point == motions.size + index and split.source < motions.size
  }

  claim if fails {
    fails :overflow and any pin in scene.pins { has_no_way_out(pin, scene) }
  }

  claim mesh.indices == old mesh.indices and mesh.positions.size == old mesh.positions.size
  claim identical(mesh.positions[..first], (old mesh.positions)[..first])
  claim if succeeds { motions.size == mesh.positions.size }
  claim if succeeds {
    every split in splits {
      is_pinned_in_sphere(split.source, scene)
        or (identical(mesh.positions[split.point], (old mesh.positions)[split.point])
          and identical(motions[split.point], motions[split.source]))
    }
  }

  for split in splits {
    motions.push(motions[split.source])
    pin = scene.pins.first_where(pin => pin.point == split.source) else continue
    place = spheres.way_out(pin.position, scene.spheres) else continue
    position = narrow(place)
    if not position.is_finite() { fail :overflow }
    motions[split.point].position = place
    mesh.move_point(split.point, position)
  }
}
