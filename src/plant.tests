import ./samples

const example: Str = embed "../example/plant.json"

// What the reader says of the example, with one part of it changed.
fn complaint(before: Str, after: Str) -> Text {
  _ = Plant.from_json(example.replace(before, after)) catch e { return "{e}" }
  "accepted"
}

expect Plant.from_json(example) == samples.plant_with()

test "the site's elevation sets the air pressure" {
  (elevation, pressure) = each((1500, 84.556), (-500, 107.478))
  plant = Plant.from_json(example.replace(`"elevation_m": 0`, "\"elevation_m\": {elevation}"))
  expect (plant.bank.pressure - pressure).abs() < 0.001
}

test "what's left out has the default that README.md gives" {
  defaults = """
    "fill_exponent": 0.6, "min_fan_percent": 20, "min_flow_percent": 50, "max_flow_percent": 120,
    "min_water_c": 5, "max_water_c": 55, "cycles_of_concentration": 4, "drift_percent": 0.005,
    """
  spelled_out = example.replace(`"cells"`, defaults + `"cells"`)
  expect Plant.from_json(example.replace(`"elevation_m": 0,`, "")) == Plant.from_json(spelled_out)
}

test "the spare has to be given, as a whole number that leaves enough cells to run" {
  (spare, message) = each(
    (`"min_fan_percent": 25`, `"towers.spare_cells": is needed`),
    (`"spare_cells": 0.5`, `"towers.spare_cells": must be a whole number`),
    (`"spare_cells": -1`, `"towers.spare_cells": must be at least 0, and not too large`),
    (`"spare_cells": 5`, `"towers": must have more cells than spare_cells`),
    (
      `"spare_cells": 4`,
      "no number of cells can take water_l_s within their flow limits and leave the spare",
    ),
  )
  expect complaint(`"spare_cells": 1`, spare) == message
}

test "a misspelled name is refused" {
  expect complaint("elevation_m", "elevaton_m").contains("Did you mean elevation_m?")
}

test "figures that make no sense are refused" {
  (before, after, message) = each(
    ("4000", "0", `"heat_load_kw": must be from 0.001 to 1,000,000,000`),
    ("25.5", "29.5", `"towers.cell_rating": must have wet_bulb_c < cold_water_c < hot_water_c`),
    ("[52, ", "[", `"chillers": must have a power_kw for each load_percent in every curve`),
    ("75, 100", "100, 75", `"chillers.load_percent": must rise, and end at 100`),
    ("75, 100", "75, 90", `"chillers.load_percent": must rise, and end at 100`),
    (`"cells"`, `"min_water_c": 55, "cells"`, `"towers": must have min_water_c below max_water_c`),
    (": 24,", ": 18,", `"chillers.curves": must be two or more, from cold to warm`),
    (": 14,", ": 20,", `"heat_exchanger": must have supply_c below return_c`),
    (": 1.5", ": -1.5", `"heat_exchanger.approach_c": must be from 0 to 70`),
  )
  expect complaint(before, after) == message
}
