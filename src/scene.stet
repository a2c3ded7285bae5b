// What the engine says about the world in each step.
import ./air { Wind }
import ./geometry { Vec3, is_from, is_positive, is_zero_or_more }
import ./spheres { Sphere, ends_around }

// Holds a point, which travels in a straight line and ends the step exactly at `position`.
pub data Pin { point: u32, position: Vec3 }

// All that acts on a cloth during one step. Nothing carries over, so a point is let go by leaving
// it out of `pins`.
pub data Scene {
  // How long the step lasts, above 0.
  seconds: F32,
  // In meters per second squared.
  gravity: Vec3,
  wind: Wind,
  pins: [Pin],
  spheres: [Sphere],
}

// Why a step was refused. The cloth is then as it was.
pub type BadStep =
  // `seconds` isn't a finite number above 0.
  | bad_seconds
  // `gravity` isn't finite.
  | bad_gravity
  // The wind isn't finite, or its gustiness is below 0.
  | bad_wind
  // This pin names a point that isn't there, or its position isn't finite.
  | bad_pin(Size)
  // This pin and an earlier one put the same point in different places.
  | pinned_twice(Size)
  // This sphere isn't finite, or its radius is below 0.
  | bad_sphere(Size)
  // A point would have gone farther than a float can express.
  | overflow

// Whether every pin names a point, and all of them can be obeyed at once.
pub spec fn can_hold(pins: [Pin], point_count: Int) -> Bool {
  every pin in pins {
    pin.point < point_count and pin.position.is_finite() and every other in pins {
      if other.point == pin.point { other.position == pin.position }
    }
  }
}

// Whether a pin holds this point inside a sphere as the step ends.
pub spec fn is_pinned_in_sphere(point: u32, scene: Scene) -> Bool {
  any pin in scene.pins {
    pin.point == point and any sphere in scene.spheres { ends_around(sphere, pin.position) }
  }
}

// Whether a scene has none of the faults that BadStep lists, apart from an overflow.
pub spec fn is_good_scene(scene: Scene, point_count: Int) -> Bool {
  is_from(scene.seconds, 0.0)
    and scene.seconds != 0.0
    and scene.gravity.is_finite()
    and scene.wind.velocity.is_finite()
    and is_from(scene.wind.gustiness, 0.0)
    and can_hold(scene.pins, point_count)
    and every sphere in scene.spheres {
      sphere.from.is_finite() and sphere.to.is_finite() and is_from(sphere.radius, 0.0)
    }
}

pub fn Scene.check(self, point_count: Size) fails BadStep {
  claim succeeds == is_good_scene(self, point_count)
  claim never (fails :overflow)

  if not is_positive(@seconds) { fail :bad_seconds }
  if not @gravity.is_finite() { fail :bad_gravity }
  if not @wind.velocity.is_finite() or not is_zero_or_more(@wind.gustiness) { fail :bad_wind }
  check_pins(@pins, point_count)
  if @spheres.find_where(sphere => not sphere.is_valid()) is some(index) { fail :bad_sphere(index) }
}

fn check_pins(pins: [Pin], point_count: Size) fails BadStep {
  claim succeeds == can_hold(pins, point_count)

  var places = Map<u32, Vec3>()
  for index, pin in pins {
    invariant every done in pins[..index] { places.get(done.point) == done.position }
    invariant every point, place in places {
      any done in pins[..index] { done.point == point and done.position == place }
    }

    if pin.point >= point_count or not pin.position.is_finite() { fail :bad_pin(index) }
    if places.get(pin.point) is some(place) and place != pin.position { fail :pinned_twice(index) }
    places[pin.point] = pin.position
  }
}
