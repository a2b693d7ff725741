const deimos = Options {
  gm: 96_200.0,
  radius: 6200.0,
  period: 109_080s,
  reach: 40_000.0,
  speed: none,
  flight: none,
  steps: none,
  format: none,
  stay: none,
  best: none,
  last: false,
}

test "the defaults for Deimos" {
  expect deimos.top_speed().is_near(7.2296, 0.0001)
  expect deimos.flight_seconds() == 22_623.0 and deimos.step_count() == 163
  expect deimos.plan().memory == 1 << 30
}

test "without a planet, the defaults are escape speed and a quarter of Kepler's period" {
  lone = Options { ..deimos, period: none }
  expect lone.top_speed().is_near(5.5707, 0.0001) and lone.flight_seconds() == 40_516.0
}

test "what's given replaces the defaults" {
  expect Options { ..deimos, speed: 3.0, flight: 1.5s, steps: 7 }.describe()
    == "speeds up to 3 m/s, flights of 1.5 s in 7 steps"
  expect Options { ..deimos, flight: 1ms }.step_count() == 1
}

test "a flight whose steps can't be counted is refused" {
  expect Options { ..deimos, gm: 1e24, radius: 0.001, flight: 1h }.plan() fails :too_many_steps
}

test "a mistyped reach is refused, and doesn't start a search that never ends" {
  expect Options { ..deimos, period: none, reach: 6.2e12 }.plan() fails :too_many_steps
}

test "a default count may be 100,000,000 and no more, but a given one may be anything" {
  // This takes eight steps a second.
  small = Options { ..deimos, gm: 0.5, radius: 1.0, reach: 1.25, period: none }
  expect Options { ..small, flight: 12_500_000s }.plan().steps == :growing(100_000_000)
  expect Options { ..small, flight: 12_500_000s + 1us }.plan() fails :too_many_steps
  expect Options { ..small, flight: 12_500_001s }.plan() fails :too_many_steps
  steps = each(1, 100_000_008, Int.max_value())
  expect Options { ..small, flight: 12_500_001s, steps }.plan().steps == :fixed(steps)
}

test "a stay is rounded up to whole flights, and an exact multiple isn't rounded" {
  expect deimos.stay_flights() is none
  expect Options { ..deimos, stay: 720h }.stay_flights() == 115
  expect Options { ..deimos, stay: 1us }.stay_flights() == 1

  count = each(1, 7, 999_999)
  (options, flight) = each((deimos, 22_623s), (Options { ..deimos, flight: 300ms }, 300ms))
  expect Options { ..options, stay: flight * count }.stay_flights() == count
  expect Options { ..options, stay: flight * count + 1us }.stay_flights() == count + 1
  expect Options { ..options, stay: flight * 1_000_000 }.stay_flights() == 1_000_000
  expect Options { ..options, stay: flight * 1_000_000 + 1us }.stay_flights() fails :stay_too_long
}

test "a default flight that's longer than any Duration is a whole stay" {
  reach = each(1e6, 1e24)
  slow = Options { ..deimos, gm: 1e-12, radius: reach / 2.0, reach, period: none, stay: 720h }
  expect slow.stay_flights() == 1
}

test "--best takes any whole number of at least 1, however large" {
  staying = Options { ..deimos, stay: 1h }
  expect deimos.best_count() is none and staying.best_count() is none
  expect Options { ..staying, best: "1" }.best_count() == 1
  expect Options { ..staying, best: "20" }.best_count() == 20
  expect Options { ..staying, best: "9".repeat(30) }.best_count() == Int.max_value()
  for text in [
    "0",
    "-1",
    "-{"9".repeat(30)}",
    "{"9".repeat(30)}.5",
    "1.5",
    "1e3",
    " 1",
    "all",
    "",
  ] {
    expect Options { ..staying, best: text }.best_count() fails :bad_best
  }
}
