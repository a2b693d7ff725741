// Fourth-order Runge-Kutta, with none of the program's code. A flight is given STEPS steps.
#include <math.h>

enum { STEPS = 1000, LANES = 32 };

typedef struct { double x, y, vx, vy; } State;

static double gm, turn_rate;

// Hill's equations.
static inline State rates(State s) {
  double r_squared = s.x * s.x + s.y * s.y, pull = gm / (r_squared * sqrt(r_squared));
  return (State){s.vx, s.vy,
                 -pull * s.x + 2 * turn_rate * s.vy + 3 * turn_rate * turn_rate * s.x,
                 -pull * s.y - 2 * turn_rate * s.vx};
}

static inline State moved(State s, State rate, double time) {
  return (State){s.x + rate.x * time, s.y + rate.y * time,
                 s.vx + rate.vx * time, s.vy + rate.vy * time};
}

static inline State stepped(State s, double h) {
  State a = rates(s), b = rates(moved(s, a, h / 2));
  State c = rates(moved(s, b, h / 2)), d = rates(moved(s, c, h));
  return moved(moved(moved(moved(s, a, h / 6), b, h / 3), c, h / 3), d, h / 6);
}

static inline double greater(double a, double b) { return a > b ? a : b; }
