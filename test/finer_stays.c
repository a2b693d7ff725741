// Flies the starts that --stay prints again, by the solver in runge_kutta.h.
//
//   finer_stays GM PERIOD SECONDS FLIGHTS < rows.csv
//
// For each row, it prints the path's nearest and farthest distance, and its greatest |x| or |y|.
#include <stdio.h>
#include <stdlib.h>

#include "runge_kutta.h"

// The rows that wait to be flown side by side.
static double x[LANES], y[LANES], vx[LANES], vy[LANES];

static void fly(int count, double seconds, long flights) {
  double h = seconds / STEPS, nearest[LANES], farthest[LANES], widest[LANES];
  for (int k = 0; k < LANES; k++) {
    nearest[k] = farthest[k] = x[k] * x[k] + y[k] * y[k];
    widest[k] = 0;
  }

  for (long step = 0; step < flights * STEPS; step++) {
    for (int k = 0; k < LANES; k++) {
      State s = stepped((State){x[k], y[k], vx[k], vy[k]}, h);
      x[k] = s.x, y[k] = s.y, vx[k] = s.vx, vy[k] = s.vy;
      nearest[k] = -greater(-nearest[k], -(s.x * s.x + s.y * s.y));
      farthest[k] = greater(farthest[k], s.x * s.x + s.y * s.y);
      widest[k] = greater(widest[k], greater(fabs(s.x), fabs(s.y)));
    }
  }

  for (int k = 0; k < count; k++) printf("%f %f %f\n", sqrt(nearest[k]), sqrt(farthest[k]), widest[k]);
}

int main(int count, char **args) {
  if (count != 5) return 2;
  gm = atof(args[1]), turn_rate = 2 * M_PI / atof(args[2]);
  double seconds = atof(args[3]);
  long flights = atol(args[4]);

  char line[256];
  int k = 0;
  while (fgets(line, sizeof line, stdin)) {
    if (sscanf(line, "%*d,%*[0-9],%lf,%lf,%lf,%lf", &x[k], &y[k], &vx[k], &vy[k]) != 4) return 1;
    if (++k == LANES) fly(k, seconds, flights), k = 0;
  }
  fly(k, seconds, flights);
}
