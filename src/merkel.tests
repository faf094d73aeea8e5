const pressure = air.sea_level_pressure

fn from_fahrenheit(temperature: F64) -> F64 { (temperature - 32.0) / 1.8 }

fn number_for(hot: F64, cold: F64, wet_bulb: F64, water_to_air: F64) -> F64? {
  Cooling(cold, hot, pressure)
    .merkel_number(air.saturated_enthalpy(wet_bulb, pressure), water_to_air)
}

test "matches the textbook case of 105 °F cooled to 85 °F at a wet bulb of 78 °F" {
  number = number_for(from_fahrenheit(105.0), from_fahrenheit(85.0), from_fahrenheit(78.0), 0.97)
  expect number is some(found) and (found - 1.71).abs() < 0.02
}

test "matches a plain sum of 10,000 strips to 0.2%" {
  wet_bulb = each(2.0, 15.0, 28.0)
  cold = wet_bulb + each(0.5, 3.0, 10.0)
  range = each(0.1, 5.0, 12.0)
  water_to_air = each(0.1, 0.35)

  var plain = 0.0
  for strip in 0..10_000 {
    rise = range * (F64(strip) + 0.5) / 10_000.0
    passing_air = air.saturated_enthalpy(wet_bulb, pressure) + water_to_air * 4.186 * rise
    plain += 4.186 * range / 10_000.0
      / (air.saturated_enthalpy(cold + rise, pressure) - passing_air)
  }

  number = number_for(cold + range, cold, wet_bulb, water_to_air)
  expect number is some(found) and (found / plain - 1.0).abs() < 0.002
}

test "no tower reaches the wet bulb, however much air it has" {
  expect number_for(30.0, each(20.0, 19.0), 20.0, each(1.0, 1e-9)) is none
}

test "no tower makes up for too little air" { expect number_for(35.0, 29.0, 25.0, 3.0) is none }

test "air that would be saturated partway up is noticed, though both ends are clear" {
  expect air.saturated_enthalpy(19.0, pressure) + 1.3 * 4.186 * 25.0
    < air.saturated_enthalpy(45.0, pressure)
  expect number_for(45.0, 20.0, 19.0, 1.3) is none
}

test "evaporation carries about half the heat in the cold, and more than all of it in a desert" {
  (dry_bulb, humidity, cold, least, most) =
    each((-10.0, 80.0, 10.0, 0.4, 0.5), (30.0, 60.0, 29.0, 0.9, 1.0), (44.0, 10.0, 26.0, 1.3, 1.6))
  inlet = air.Air(dry_bulb, humidity, pressure)
  enthalpy = air.saturated_enthalpy(F64(inlet.wet_bulb.units) / 100.0, pressure)
  share = Cooling(cold, cold + 5.0, pressure).evaporated_share(enthalpy, inlet.humidity_ratio, 1.0)
  expect share is some(found) and least < found * 2501.0 / (4.186 * 5.0) < most
}

test "evaporation is never negative, however little the water cools" (
  dry_bulb: air.DryBulb,
  humidity: air.RelativeHumidity,
) {
  (range, water_to_air) = (each(0.0, 1e-9, 0.01, 5.0), each(1e-12, 1e-6, 0.5))
  inlet = air.Air(dry_bulb, humidity, pressure)
  wet_bulb = F64(inlet.wet_bulb.units) / 100.0
  cold = max(wet_bulb + 5.0, 12.5)
  share = Cooling(cold, cold + range, pressure).evaporated_share(
    air.saturated_enthalpy(wet_bulb, pressure),
    inlet.humidity_ratio,
    water_to_air,
  )
  expect share is some(found) and found >= 0.0
}

expect logarithmic_mean(2.0, 2.0) == 2.0
