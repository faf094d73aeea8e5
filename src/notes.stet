// Words the notes that go below the table of plans.
import ./plan
import ./plant { Plant }
import ./report { Report }
import ./units { Amount }

// One line for each note, in the order that they're printed.
pub fn lines(report: Report) -> List<Text> {
  var notes = towers_alone_notes(report)
  answers = report.rows.filter_map(row => row.answer)
  if answers.any(answer => answer.towers_alone() == :could) {
    notes.push("could: The towers could do it alone, but running chillers takes less power.")
  }

  if answers.any(answer => answer.has_slowest_fans(report.plant)) {
    notes.push("* The fans are at their slowest. Cycle them, or bypass, to hold the setpoint.")
  }

  if answers.any(answer => answer.shown.needs_bypass) {
    notes.push(
      "! The fans would cool the water below min_water_c. Use a bypass, even if they cycle."
    )
  }

  counted: List<(Str, Int)> = [
    (
      "Not rounded: No multiple of the step works without switching the chillers",
      answers.count(answer => answer.is_unrounded(report.step)),
    ),
    (
      "Left fixed: The fixed plan takes less power than the rounded one",
      answers.count(answer => answer.stays_fixed),
    ),
    ("NONE: No setpoint meets the load within the plant's limits", report.shortfalls()),
  ]
  for (note, rows) in counted {
    if rows > 0 {
      notes.push("{note}, in {rows.with_noun("kind", "kinds")} of weather.")
    }
  }

  notes
}

fn towers_alone_notes(report: Report) -> List<Text> {
  plant = report.plant
  if plant.exchanger is none {
    return ["The towers can't cool the building alone, since the plant has no heat exchanger."]
  }

  loads = report.rows.filter_map(row => row.weather.heat_load_kw)
  (some(lightest), some(heaviest)) =
    (loads.min(), loads.max()) else return ["The {towers_alone_clause(plant)}."]
  extremes: List<Amount> = if lightest == heaviest { [lightest] } else { [lightest, heaviest] }
  extremes.map(load => "At {load.to_fixed(1)} kW, the {towers_alone_clause(plant.at_load(load))}.")
}

fn towers_alone_clause(plant: Plant) -> Text {
  if plan.towers_alone_limit(plant) is some(limit) {
    "towers can cool the building alone at wet bulbs up to {limit} °C"
  } else {
    "towers can't cool the building alone in any weather"
  }
}
