#include "harness.h"
#include <math.h>
#include <stdarg.h>
#include <stdio.h>

static int failures;

void expect(bool holds, const Rig *rig, const char *what, ...) {
  if (holds) return;
  failures++;

  va_list values;
  va_start(values, what);
  printf("Failed: ");
  vprintf(what, values);
  puts(".");
  va_end(values);
  if (rig) print_rig(rig);
}

int exit_status(void) { return failures > 0; }

void try_seeds(int count, int first, void (*trial)(uint64_t seed)) {
  int failed = 0;
  for (int seed = first; seed < first + count; seed++) {
    int before = failures;
    trial(seed);
    if (failures == before) continue;
    failed++;
    printf("  That was seed %d.\n", seed);
  }
  printf("%d of %d seeds failed.\n", failed, count);
}

double random_share(uint64_t *state) {
  uint64_t bits = *state += 0x9e3779b97f4a7c15;
  bits = (bits ^ bits >> 30) * 0xbf58476d1ce4e5b9;
  bits = (bits ^ bits >> 27) * 0x94d049bb133111eb;
  return ((bits ^ bits >> 31) >> 11) * 0x1p-53;
}

double random_between(uint64_t *state, double low, double high) {
  return low + (high - low) * random_share(state);
}

cloth_Vec3 random_vector(uint64_t *state, double length) {
  double z = random_between(state, -1, 1), angle = 2 * M_PI * random_share(state), across = sqrt(1 - z * z);
  return (cloth_Vec3){length * across * cos(angle), length * across * sin(angle), length * z};
}
