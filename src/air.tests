test "saturated air matches the handbook's table to 0.3%" {
  (temperature, humidity_ratio, enthalpy, volume) = each(
    (0.0, 0.003789, 9.473, 0.7781),
    (10.0, 0.007661, 29.352, 0.8116),
    (20.0, 0.014758, 57.555, 0.8498),
    (30.0, 0.027329, 100.006, 0.8962),
    (40.0, 0.049141, 166.683, 0.9568),
  )
  pressure = sea_level_pressure
  expect (saturated_humidity_ratio(temperature, pressure) / humidity_ratio - 1.0).abs() < 0.003
  expect (saturated_enthalpy(temperature, pressure) / enthalpy - 1.0).abs() < 0.003
  expect (saturated_volume(temperature, pressure) / volume - 1.0).abs() < 0.003

  density = (1.0 + humidity_ratio) / volume
  expect (saturated_density(temperature, pressure) / density - 1.0).abs() < 0.003
}

test "wet bulbs match a psychrometric chart" {
  (dry_bulb, humidity, wet_bulb) = each(
    (20.0, 50.0, 13.8),
    (30.0, 50.0, 22.0),
    (35.0, 40.0, 23.9),
    (40.0, 20.0, 22.0),
    (20.0, 0.0, 5.8),
  )
  expect (degrees(Air(dry_bulb, humidity, sea_level_pressure).wet_bulb) - wet_bulb).abs() < 0.1
}

test "the wet bulb of saturated air is its dry bulb, rounded up" {
  expect Air(25.0, 100.0, sea_level_pressure).wet_bulb == 25
  expect Air(25.001, 100.0, sea_level_pressure).wet_bulb == 25.01
  expect Air(60.0, 100.0, pressure_at(5000.0)).wet_bulb == 60
  expect Air(-70.0, 100.0, pressure_at(-500.0)).wet_bulb == -70
}

test "thin air has a lower pressure and a lower wet bulb" {
  expect pressure_at(0.0) == sea_level_pressure
  expect (pressure_at(1500.0) - 84.556).abs() < 0.001
  expect Air(30.0, 20.0, 84.556).wet_bulb < Air(30.0, 20.0, sea_level_pressure).wet_bulb
}

test "drier air never has a higher wet bulb" (
  dry_bulb: DryBulb,
  humidity: RelativeHumidity,
  elevation: Elevation,
) {
  pressure = pressure_at(elevation)
  wet_bulb = Air(dry_bulb, humidity, pressure).wet_bulb
  expect lowest_wet_bulb < Air(dry_bulb, humidity / 2.0, pressure).wet_bulb <= wet_bulb
  expect degrees(wet_bulb - 0.01) < dry_bulb
}
