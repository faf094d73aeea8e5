import ./samples { chillers }

test "a listed point gives the listed power" {
  expect chillers.power(2100.0, 18, 1) == 195
  expect chillers.power(3000.0, 30, 2) == 436
  expect chillers.power(925.0, 35, 1) == 181
}

test "power is interpolated in both load and temperature" {
  expect chillers.capacity_kw(27) == 2025.0
  expect chillers.power(0.625 * 2025.0, 27, 1) == 161  // the mean of 110, 166, 150 and 218
}

test "a chiller can't unload below its lowest listed load" {
  expect chillers.best_stage(each(1.0, 500.0), 30) == Stage { running: 1, power: 98 }
}

test "an extra chiller runs only if that saves power" {
  expect chillers.best_stage(2100.0, 18) == Stage { running: 2, power: 156 }
  expect chillers.best_stage(3000.0, 30) == Stage { running: 2, power: 436 }
}

test "chillers are never overloaded" {
  expect chillers.best_stage(6000.0, 30) == Stage { running: 3, power: 924 }
  expect chillers.best_stage(6000.1, 30) is none
  expect chillers.best_stage(6000.0, 30.1) is none
}

test "chillers may run right at their capacity, and not a watt above it" {
  // As floats, three times 1,758.6 is less than 5,275.8.
  (tenths_kw, count) = (each(17_580..17_590), each(1..=7))
  curves = chillers.curves.map(curve => Curve { ..curve, capacity_kw: F64(tenths_kw) / 10.0 })
  level = Chillers { ..chillers, count, curves }
  load_kw = F64(tenths_kw * count) / 10.0
  expect level.best_stage(load_kw, 27)
    == Stage { running: count, power: Power.units(277_000 * count) }
  expect level.best_stage(load_kw + 0.001, 27) is none
}

test "the curves aren't extended" {
  expect chillers.best_stage(1000.0, 17.99) is none
  expect chillers.best_stage(1000.0, 35) is not none
  expect chillers.best_stage(1000.0, 35.01) is none
}
