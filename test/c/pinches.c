// Tests that a banner stays whole when a hand presses it against a body, and still rips if it's
// snagged meanwhile.
#include <math.h>
#include "banners.h"
#include "harness.h"

enum { SNAG = 526 };
static const double ROUNDING = 1e-5;  // In meters.

// The hand overlaps the body by 2 cm from tick 60 to tick 120, and is clear of it from tick 130.
static cloth_Vec3 hand_at(float radius, int now) {
  return (cloth_Vec3){0.71f, -0.47f, radius - 0.02 + 0.002 * fmax(0, fmax(60 - now, now - 120))};
}

static void pinch(Cut cut, float hand_radius, bool is_snagged) {
  Rig rig = make_banner(default_banner(cut));
  pin_row(&rig, 0);
  cloth_Pin *hook = is_snagged ? pin_point(&rig, SNAG) : NULL;
  cloth_Sphere body = {{0.71f, -0.47f, -0.2f}, {0.71f, -0.47f, -0.2f}, 0.2f};
  bool was_too_deep = false;
  for (int now = 1; now <= 180; now++) {
    if (hook) hook->position = (cloth_Vec3){0.32f, -0.56f, now / 120.0f};
    cloth_Sphere hand = {hand_at(hand_radius, now - 1), hand_at(hand_radius, now), hand_radius};
    step_among(&rig, STILL_AIR, (cloth_SphereSlice){(cloth_Sphere[]){body, hand}, 2});
    double overlap = fmax(0, body.radius + hand.radius - distance(body.to, hand.to));
    was_too_deep |= fmax(depth_in(&rig, body), depth_in(&rig, hand)) > overlap + ROUNDING;
  }

  expect(!was_too_deep, &rig, "no point is deeper than the body and a hand of radius %g overlap", hand_radius);
  if (is_snagged) {
    expect(rig.first_tear && rig.first_tear <= 120, &rig, "a snag rips it");
  } else {
    expect(!rig.first_tear, &rig, "it stays whole under a hand of radius %g", hand_radius);
  }
  drop_rig(&rig);
}

int main(void) {
  for (Cut cut = ALL_RISING; cut <= ALTERNATING; cut++) {
    pinch(cut, 0.06f, false);
    pinch(cut, 0.2f, false);
    pinch(cut, 0.06f, true);
  }
  return exit_status();
}
