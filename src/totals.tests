const idle = Rates { fans: 0, chillers: 0, makeup: 0.0 }

// The lines of energy and water.
fn Totals.figures(self) -> List<Text> { @lines()[4..].map(line => line.join(" ")) }

test "each figure is rounded once, at the end, and a half goes up" {
  var totals = Totals()
  for _ in 0..50 {
    totals.add_met(0.01, Rates { fans: 1, chillers: 5, makeup: 0.75 }, false)
  }

  expect totals.figures() == ["Fans kWh 1", "Chillers kWh 3", "Total kWh 3", "Makeup m³ 0.4"]
}

test "every watt counts, even in the largest plant's longest rows" {
  var totals = Totals()
  largest = Rates { ..idle, fans: 3_000_000_000_000, chillers: 1_999_999_999_999.999 }
  for _ in 0..1000 { totals.add_met(1_000_000, largest, false) }
  expect totals.figures()[2] == "Total kWh 4999999999999999000000"
}
