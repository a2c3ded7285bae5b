// Counts a test program's failures, and gives it random numbers that a seed repeats.
#pragma once
#include "rig.h"

// If `holds` is false, prints what should have held, and the state of the rig, which may be NULL.
__attribute__((format(printf, 3, 4))) void expect(bool holds, const Rig *rig, const char *what, ...);

// Returns what `main` should, which is 1 if any `expect` has failed.
int exit_status(void);

// Runs a trial with each of `count` seeds, and names those that fail.
void try_seeds(int count, int first, void (*trial)(uint64_t seed));

// Returns a number from 0 up to 1. This is SplitMix64, so a seed means the same on every machine.
double random_share(uint64_t *state);
double random_between(uint64_t *state, double low, double high);

// Returns a vector of this length, in any direction.
cloth_Vec3 random_vector(uint64_t *state, double length);
