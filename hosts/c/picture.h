// A tiny software renderer, which stands in for the engine's. It draws a page of frames.
#ifndef PICTURE_H
#define PICTURE_H
#include "cloth.h"

enum { FRAMES_ACROSS = 3, FRAMES_DOWN = 3, FRAME_COUNT = FRAMES_ACROSS * FRAMES_DOWN };

// A point of a mesh, with its place on the texture.
typedef struct {
  cloth_Vec3 position;
  float u, v;
} Vertex;

// Clears a frame, and has the calls that follow draw in it.
void begin_frame(int frame);
void draw_triangle(Vertex a, Vertex b, Vertex c);
void draw_ball(cloth_Vec3 center, float radius);

// Writes the page as a PPM file, and returns whether that worked.
bool save_picture(const char *path);
#endif
