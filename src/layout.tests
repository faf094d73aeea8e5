import ./totals { Rates }
import ./weather { RowHours }

// The lines of energy and water, for so many like rows.
fn figures(rows: Int, hours: RowHours, shown: Rates, fixed: Rates? = none) -> List<Text> {
  var sums = Totals()
  for _ in 0..rows {
    sums.add_met(hours, shown, fixed else shown, is_towers_alone: false)
  }

  totals_lines(sums, shows_fixed: fixed is not none)
    .map(line => line.join(" "))
    .filter(line => line.contains("kWh") or line.contains("m³"))
}

test "each figure is rounded once, at the end, and a half goes up" {
  expect figures(50, 0.01, Rates { fans: 1, chillers: 5, makeup: 0.75 })
    == ["Fans kWh 1", "Chillers kWh 3", "Total kWh 3", "Makeup m³ 0.4"]
}

test "every watt counts, even in the largest plant's longest rows" {
  largest = Rates { fans: 3_000_000_000_000, chillers: 1_999_999_999_999.999, makeup: 0.0 }
  expect figures(1000, 1_000_000, largest).has("Total kWh 4999999999999999000000")
}

test "a saving is taken before rounding, and its halves go away from zero" {
  shown = Rates { fans: 3.4, chillers: 0.5, makeup: 1.25 }
  fixed = Rates { fans: 0.9, chillers: 3.4, makeup: 1.0 }
  expect figures(1, 1, shown, fixed)
    == ["Fans kWh 3 1 -3", "Chillers kWh 1 3 3", "Total kWh 4 4 0", "Makeup m³ 1.3 1.0 -0.3"]
}

test "a tiny loss isn't shown as minus zero" {
  shown = Rates { fans: 1.499, chillers: 1, makeup: 1.049 }
  fixed = Rates { fans: 1, chillers: 2, makeup: 1.0 }
  expect figures(1, 1, shown, fixed)
    == ["Fans kWh 1 1 0", "Chillers kWh 1 2 1", "Total kWh 2 3 1", "Makeup m³ 1.0 1.0 0.0"]
}
