// Tests that cloths that are stepped on two threads at once do just what they do on one.
#undef NDEBUG
#include <assert.h>
#include <pthread.h>
#include "banners.h"

enum { SNAG = 536, TICKS = 120 };

typedef struct {
  cloth_Vec3 wind;
  cloth_Tick ticks[TICKS];  // What each step returned.
} Flight;

// Snags a banner in a flight's wind, until it tears.
static void *fly(void *argument) {
  Flight *flight = argument;
  Rig rig = hang_banner(default_banner(ALL_RISING), 1);
  cloth_Pin *hook = pin_point(&rig, SNAG);
  for (int now = 1; now <= TICKS; now++) {
    hook->position = (cloth_Vec3){0.72f, -0.56f, now / 120.0f};
    step_rig(&rig, flight->wind, NULL);

    // This takes the tick from the rig, which would drop it.
    flight->ticks[now - 1] = rig.last;
    rig.last = (cloth_Tick){0};
  }

  assert(rig.first_tear);
  drop_rig(&rig);
  return NULL;
}

int main(void) {
  static Flight alone[2] = {{.wind = {0, 0, 1}}, {.wind = {3, 0, 1}}}, together[2];
  pthread_t threads[2];
  for (int i = 0; i < 2; i++) {
    together[i].wind = alone[i].wind;
    assert(pthread_create(&threads[i], NULL, fly, &together[i]) == 0);
  }
  for (int i = 0; i < 2; i++) assert(pthread_join(threads[i], NULL) == 0);

  for (int i = 0; i < 2; i++) {
    fly(&alone[i]);
    for (int tick = 0; tick < TICKS; tick++) {
      assert_same_tick(&alone[i].ticks[tick], &together[i].ticks[tick]);
      cloth_drop_Tick(&alone[i].ticks[tick]);
      cloth_drop_Tick(&together[i].ticks[tick]);
    }
  }
}
