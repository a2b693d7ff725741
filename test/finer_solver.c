// Flies printed paths again by fourth-order Runge-Kutta, with none of the program's code.
//
//   finer_solver GM RADIUS PERIOD REACH SPEED SECONDS EVERY < paths.csv
//
// It flies one row in EVERY, and prints a line for each depth: the depth, the rows flown, how many
// ended in next_key, and the most meters that any went into the moon or out of the region.
#include <inttypes.h>
#include <stdio.h>
#include <stdlib.h>

#include "runge_kutta.h"

static double radius, reach, speed, seconds;

// The rows that wait to be flown side by side, and the totals for their depth.
static double x[LANES], y[LANES], vx[LANES], vy[LANES];
static uint64_t next_key[LANES];
static int waiting, depth;
static long flown, arrived;
static double trespass;

// Halves the region toward a point. Returns 0 if it's outside.
static uint64_t key_at(State s) {
  double places[] = {s.x / reach, s.y / reach, s.vx / speed, s.vy / speed};
  uint64_t key = 1;
  for (int halving = 0; halving < depth; halving++) {
    double *place = &places[halving % 4];
    if (!(-1 <= *place && *place < 1)) return 0;
    key = 2 * key + (*place >= 0);
    *place = 2 * *place + (*place >= 0 ? -1 : 1);
  }
  return key;
}

static void fly_waiting(void) {
  double h = seconds / STEPS, nearest_squared[LANES], farthest[LANES];
  for (int k = 0; k < LANES; k++) nearest_squared[k] = INFINITY, farthest[k] = 0;
  for (int step = 0; step < STEPS; step++) {
    for (int k = 0; k < LANES; k++) {
      State s = stepped((State){x[k], y[k], vx[k], vy[k]}, h);
      x[k] = s.x, y[k] = s.y, vx[k] = s.vx, vy[k] = s.vy;
      nearest_squared[k] = -greater(-nearest_squared[k], -(s.x * s.x + s.y * s.y));
      farthest[k] = greater(farthest[k], greater(fabs(s.x), fabs(s.y)));
    }
  }

  for (int k = 0; k < waiting; k++) {
    arrived += key_at((State){x[k], y[k], vx[k], vy[k]}) == next_key[k];
    trespass = greater(trespass, greater(radius - sqrt(nearest_squared[k]), farthest[k] - reach));
  }
  flown += waiting;
  waiting = 0;
}

static void finish_depth(void) {
  fly_waiting();
  if (flown > 0) printf("%d %ld %ld %f\n", depth, flown, arrived, trespass);
  flown = arrived = trespass = 0;
}

int main(int count, char **args) {
  if (count != 8) return 2;
  gm = atof(args[1]), radius = atof(args[2]), turn_rate = 2 * M_PI / atof(args[3]);
  reach = atof(args[4]), speed = atof(args[5]), seconds = atof(args[6]);
  long every = atol(args[7]);

  // Row 0 is the header.
  char line[256];
  for (long row = 0; fgets(line, sizeof line, stdin); row++) {
    if (row == 0 || row % every != 0) continue;
    if (atoi(line) != depth) finish_depth();
    int k = waiting++;
    if (sscanf(line, "%d,%*[0-9],%lf,%lf,%lf,%lf,%" SCNu64,
               &depth, &x[k], &y[k], &vx[k], &vy[k], &next_key[k]) != 6) return 1;
    if (waiting == LANES) fly_waiting();
  }
  finish_depth();
}
