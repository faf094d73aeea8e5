import ./samples { plant_with }
import ./tower { Rating, Towers }

// The air is saturated, so its wet bulb is 3 °C.
fn answer_in_fog(plant: Plant, fixed: Setpoint) -> Answer {
  fog = Weather { name: none, dry_bulb_c: 3.0, humidity_percent: 100.0 }
  Row(plant, fog, fixed, step: none).answer else panic("the plant should meet its load")
}

test "the towers work alone at a fixed setpoint if that's best, but not if they only could" {
  alone = answer_in_fog(plant_with(), fixed: 27)
  expect alone.advice.best.chillers is none and alone.fixed?.plan == alone.advice.best

  cell_rating = Rating { ..samples.cell_rating, fan_kw: 500.0 }
  could = answer_in_fog(plant_with(installed: Towers { ..samples.towers, cell_rating }), 12.5)
  expect could.fixed?.plan is some(held) and held.setpoint == 18 and held.chillers is not none
}
