const deimos = Options {
  gm: 96_200.0,
  radius: 6200.0,
  period: 109_080s,
  reach: 40_000.0,
  speed: none,
  flight: none,
  steps: none,
  last: false,
}

test "the defaults for Deimos" {
  expect deimos.top_speed().is_near(7.2296, 0.0001)
  expect deimos.flight_seconds() == 22_623.0 and deimos.step_count() == 163
  expect deimos.plan().memory == 1 << 30
}

test "without a planet, the defaults are escape speed and a quarter of Kepler's period" {
  lone = Options { ..deimos, period: none }
  expect lone.top_speed().is_near(5.5707, 0.0001) and lone.flight_seconds() == 40_516.0
}

test "what's given replaces the defaults" {
  expect Options { ..deimos, speed: 3.0, flight: 1.5s, steps: 7 }.describe()
    == "speeds up to 3 m/s, flights of 1.5 s in 7 steps"
  expect Options { ..deimos, flight: 1ms }.step_count() == 1
}

test "a flight whose steps can't be counted is refused" {
  expect Options { ..deimos, gm: 1e24, radius: 0.001, flight: 1h }.plan() fails :too_many_steps
}
