// A slow, plain model of the plant, to compare the planner with. It shares the planner's input
// types and none of its code. It has another formula for vapor pressure and another way to
// integrate, and it tries every number of chillers at every setpoint.
import ./chiller { Chillers }
import ./plant { Exchanger }
import ./tower { Towers }
import ./units { Celsius }

pub data Model {
  load_kw: F64,
  pressure: F64,
  towers: Towers,
  chillers: Chillers,
  exchanger: Exchanger?,
}

// The least power in kW, which is infinite if the load can't be met. The fans move `air_factor`
// times the air that they should, so that two runs can bracket the true answer.
pub fn Model.least_power(self, wet_bulb: F64, air_factor: F64) -> F64 {
  var least = F64.infinity()
  for cells in 1..=@towers.cells - @towers.spare_cells {
    flow_percent = 100.0 * @towers.water_l_s / F64(cells) / @towers.cell_rating.water_l_s
    if not (@towers.min_flow_percent <= flow_percent <= @towers.max_flow_percent) { continue }

    for running in 0..=@chillers.count {
      least = min(least, @least_power_with(cells, running, wet_bulb, air_factor))
    }
  }

  least
}

fn Model.least_power_with(self, cells: Int, running: Int, wet_bulb: F64, air_factor: F64) -> F64 {
  density = @pressure / 101.325
  var least = F64.infinity(), speed = 1000  // in thousandths
  for tenths in 1..=700 {
    cold = F64(tenths) / 10.0
    chiller_kw = if running == 0 { 0.0 } else { @chiller_kw(running, cold) else continue }
    hot = cold + (@load_kw + chiller_kw) / (4.186 * @towers.water_l_s)
    if cold < float(@towers.min_water_c) or hot > float(@towers.max_water_c) { continue }
    if running == 0 {
      exchanger = @exchanger else continue
      if cold > float(exchanger.supply_c - exchanger.approach_c) { continue }
      if hot > float(exchanger.return_c - exchanger.approach_c) { continue }
    }

    // Warmer water needs no more air, so the fans slow down from where they were.
    air_per_step = air_factor * density / 1000.0
    if not @cools(cells, F64(speed) * air_per_step, hot, cold, wet_bulb) { continue }
    while speed > @towers.min_fan_percent.units
        and @cools(cells, F64(speed - 1) * air_per_step, hot, cold, wet_bulb) {
      speed -= 1
    }

    fan_kw = F64(cells) * @towers.cell_rating.fan_kw * density * (F64(speed) / 1000.0).powi(3)
    least = min(least, chiller_kw + fan_kw)
  }

  least
}

fn Model.cools(self, cells: Int, relative_air: F64, hot: F64, cold: F64, wet_bulb: F64) -> Bool {
  rating = @towers.cell_rating
  rated_wet_bulb = float(rating.wet_bulb_c)
  air_density = (101.325 - vapor_kpa(rated_wet_bulb)) / (0.287 * (rated_wet_bulb + 273.15))
  rated_ratio = rating.water_l_s / (rating.air_m3_s * air_density)
  rated = merkel(
    float(rating.hot_water_c),
    float(rating.cold_water_c),
    rated_wet_bulb,
    rated_ratio,
    101.325,
  )

  ratio = @towers.water_l_s / (F64(cells) * rating.air_m3_s * air_density * relative_air)
  merkel(hot, cold, wet_bulb, ratio, @pressure)
    <= rated * (ratio / rated_ratio).pow(-@towers.fill_exponent)
}

fn Model.chiller_kw(self, running: Int, cold: F64) -> F64? {
  curves = @chillers.curves
  temperatures = curves.map(curve => float(curve.condenser_water_c))
  capacity = try read_off(temperatures, curves.map(curve => F64(curve.capacity_kw)), cold)
  percent = max(100.0 * @load_kw / F64(running) / capacity, @chillers.load_percent[0])
  var powers = List<F64>()
  for curve in curves {
    powers.push(try read_off(@chillers.load_percent, curve.power_kw, percent))
  }

  F64(running) * try read_off(temperatures, powers, cold)
}

fn read_off(xs: [F64], ys: [F64], x: F64) -> F64? {
  for at in 1..xs.size {
    weight = (x - xs[at - 1]) / (xs[at] - xs[at - 1])
    if 0.0 <= weight <= 1.0 { return (1.0 - weight) * ys[at - 1] + weight * ys[at] }
  }

  none
}

// By Simpson's rule.
fn merkel(hot: F64, cold: F64, wet_bulb: F64, ratio: F64, pressure: F64) -> F64 {
  step = (hot - cold) / 16.0
  inlet = enthalpy(wet_bulb, pressure)
  var sum = 0.0
  for point in 0..=16 {
    rise = step * F64(point)
    force = enthalpy(cold + rise, pressure) - inlet - ratio * 4.186 * rise
    if force <= 0.0 { return F64.infinity() }
    weight = if point == 0 or point == 16 { 1.0 } else if point % 2 == 1 { 4.0 } else { 2.0 }
    sum += weight / force
  }

  4.186 * sum * step / 3.0
}

fn enthalpy(saturated_at: F64, pressure: F64) -> F64 {
  vapor = vapor_kpa(saturated_at)
  1.006 * saturated_at + 0.622 * vapor / (pressure - vapor) * (2501.0 + 1.86 * saturated_at)
}

// By Buck's formula.
fn vapor_kpa(temperature: F64) -> F64 {
  1.0042 * 0.61121 * ((18.678 - temperature / 234.5) * temperature / (257.14 + temperature)).exp()
}

fn float(temperature: Celsius) -> F64 { F64(temperature.units) / 100.0 }
