#include "picture.h"
#include <math.h>
#include <stdio.h>

enum { WIDTH = 480, HEIGHT = 400, PIXELS_PER_METER = 200 };

typedef struct { unsigned char red, green, blue; } Color;

static Color page[FRAMES_DOWN * HEIGHT][FRAMES_ACROSS * WIDTH];
static float nearest[HEIGHT][WIDTH];
static int frame_left, frame_top;

// The camera is in front, and a little to the right. In the result, z is toward it.
static cloth_Vec3 project(cloth_Vec3 p) {
  float x = 0.94f * p.x - 0.34f * p.z, z = 0.34f * p.x + 0.94f * p.z;
  return (cloth_Vec3){50 + x * PIXELS_PER_METER, 50 - p.y * PIXELS_PER_METER, z * PIXELS_PER_METER};
}

static void plot(int x, int y, float z, Color color, float light) {
  if (x < 0 || x >= WIDTH || y < 0 || y >= HEIGHT || z < nearest[y][x]) return;
  nearest[y][x] = z;
  page[frame_top + y][frame_left + x] = (Color){color.red * light, color.green * light, color.blue * light};
}

// A gold ring on red, with a gold border.
static Color texture(float u, float v) {
  float ring = hypotf((u - 0.5f) * 1.5f, v - 0.5f);
  bool is_gold = (0.2f < ring && ring < 0.3f) || fabsf(v - 0.5f) > 0.44f;
  return is_gold ? (Color){255, 205, 80} : (Color){215, 45, 55};
}

void begin_frame(int frame) {
  frame_left = frame % FRAMES_ACROSS * WIDTH;
  frame_top = frame / FRAMES_ACROSS * HEIGHT;
  for (int y = 0; y < HEIGHT; y++) {
    for (int x = 0; x < WIDTH; x++) {
      nearest[y][x] = -INFINITY;
      plot(x, y, -INFINITY, (Color){205, 225, 245}, x && y ? 1 : 0.5f);
    }
  }
}

static float cross_2d(cloth_Vec3 a, cloth_Vec3 b, float x, float y) {
  return (b.x - a.x) * (y - a.y) - (b.y - a.y) * (x - a.x);
}

void draw_triangle(Vertex a, Vertex b, Vertex c) {
  cloth_Vec3 p = project(a.position), q = project(b.position), r = project(c.position);
  float nx = (q.y - p.y) * (r.z - p.z) - (q.z - p.z) * (r.y - p.y);
  float ny = (q.z - p.z) * (r.x - p.x) - (q.x - p.x) * (r.z - p.z);
  float nz = cross_2d(p, q, r.x, r.y);
  if (nz == 0) return;
  float light = 0.35f + 0.65f * fabsf(0.6f * nx + 0.4f * ny - 0.69f * nz) / sqrtf(nx * nx + ny * ny + nz * nz);

  float left = fmaxf(0, fminf(p.x, fminf(q.x, r.x))), right = fminf(WIDTH, fmaxf(p.x, fmaxf(q.x, r.x)));
  float top = fmaxf(0, fminf(p.y, fminf(q.y, r.y))), bottom = fminf(HEIGHT, fmaxf(p.y, fmaxf(q.y, r.y)));
  if (left > right || top > bottom) return;
  for (int y = top; y <= bottom; y++) {
    for (int x = left; x <= right; x++) {
      float wa = cross_2d(q, r, x, y) / nz, wb = cross_2d(r, p, x, y) / nz, wc = cross_2d(p, q, x, y) / nz;
      if (wa < 0 || wb < 0 || wc < 0) continue;
      Color color = texture(wa * a.u + wb * b.u + wc * c.u, wa * a.v + wb * b.v + wc * c.v);
      plot(x, y, wa * p.z + wb * q.z + wc * r.z, color, light);
    }
  }
}

void draw_ball(cloth_Vec3 center, float radius) {
  cloth_Vec3 p = project(center);
  int size = radius * PIXELS_PER_METER;
  for (int y = -size; y <= size; y++) {
    for (int x = -size; x <= size; x++) {
      if (x * x + y * y >= size * size) continue;
      float z = sqrtf(size * size - x * x - y * y);
      plot(p.x + x, p.y + y, p.z + z, (Color){110, 120, 135}, 0.3f + 0.7f * z / size);
    }
  }
}

bool save_picture(const char *path) {
  FILE *file = fopen(path, "wb");
  if (!file) return false;
  fprintf(file, "P6\n%d %d\n255\n", FRAMES_ACROSS * WIDTH, FRAMES_DOWN * HEIGHT);
  bool is_written = fwrite(page, sizeof page, 1, file) == 1;
  return fclose(file) == 0 && is_written;
}
