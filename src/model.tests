// A slow, plain model of the plant, to compare the planner with. It shares the planner's input
// types and none of its code. It has another formula for vapor pressure and another way to
// integrate, and it tries every number of chillers at every setpoint.
import ./chiller { Chillers }
import ./plant { Exchanger }
import ./tower { Towers }
import ./units { Celsius }
import ./weather { Weather }

pub data Model {
  load_kw: F64,
  pressure: F64,
  towers: Towers,
  chillers: Chillers,
  exchanger: Exchanger?,
}

// A way to run the plant. The fan speed is a share of full speed, and 0 chillers means they're off.
pub data Choice { setpoint: F64, cells: Int, fan_speed: F64, run_percent: Int = 100, chillers: Int }

// Whether the plant meets its entire load this way, within all of its limits. Here and below, the
// fans move `air_factor` times the air that they should, so that two runs can bracket the truth.
pub fn Model.works(self, choice: Choice, wet_bulb: F64, air_factor: F64) -> Bool {
  if not (1 <= choice.cells <= @towers.cells - @towers.spare_cells) { return false }

  slowest = F64(@towers.min_fan_percent.units) / 1000.0
  if not (slowest <= choice.fan_speed <= 1.0 and 1 <= choice.run_percent <= 100) { return false }
  if choice.run_percent < 100 and choice.fan_speed != slowest { return false }

  flow_percent = 100.0 * @towers.water_l_s / F64(choice.cells) / @towers.cell_rating.water_l_s
  if not (@towers.min_flow_percent <= flow_percent <= @towers.max_flow_percent) { return false }

  cold = choice.setpoint
  if cold <= wet_bulb or cold < float(@towers.min_water_c) { return false }

  hot = @hot_water(choice) else return false
  if hot > float(@towers.max_water_c) { return false }
  if choice.chillers == 0 {
    exchanger = @exchanger else return false
    if cold > float(exchanger.supply_c - exchanger.approach_c) { return false }
    if hot > float(exchanger.return_c - exchanger.approach_c) { return false }
  }

  colder = choice.water_while_running(hot)
  if colder <= wet_bulb or colder < float(@towers.min_water_c) { return false }

  ratio = @towers.water_l_s / (air_factor * @air_kg_s(choice, wet_bulb))
  merkel(hot, colder, wet_bulb, ratio, @pressure) <= @fill_merkel(ratio)
}

// Whether the running fans would take the hot water a tenth of a degree below the towers' limit.
pub fn Model.needs_bypass(self, choice: Choice, wet_bulb: F64, air_factor: F64) -> Bool {
  hot = @hot_water(choice) else panic("the choice has to work")
  too_cold = float(@towers.min_water_c - 0.1)
  ratio = @towers.water_l_s / (air_factor * @air_kg_s(choice, wet_bulb))
  too_cold > wet_bulb and merkel(hot, too_cold, wet_bulb, ratio, @pressure) <= @fill_merkel(ratio)
}

// The least power in kW at a setpoint in tenths, which is infinite if none meets the load.
pub fn Model.least_power(self, wet_bulb: F64, air_factor: F64) -> F64 {
  var least = F64.infinity()
  for chillers in 0..=@chillers.count {
    least = min(least, @least_power_with(chillers, wet_bulb, air_factor))
  }

  least
}

pub fn Model.can_cool_alone(self, wet_bulb: F64, air_factor: F64) -> Bool {
  @can_meet_load_with(0, wet_bulb, air_factor)
}

// Whether any setpoint will do, to a hundredth of a degree, with the fans at full speed.
pub fn Model.can_meet_load_with(self, chillers: Int, wet_bulb: F64, air_factor: F64) -> Bool {
  for cells in 1..=@towers.cells {
    for hundredths in reverse 1..7001 {
      choice = Choice { setpoint: F64(hundredths) / 100.0, cells, fan_speed: 1.0, chillers }
      if @works(choice, wet_bulb, air_factor) { return true }
    }
  }

  false
}

// The least power in kW at this setpoint, which is infinite if the plant can't hold it.
pub fn Model.least_power_at(
  self,
  setpoint: F64,
  wet_bulb: F64,
  air_factor: F64,
  has_chillers: Bool = true,
) -> F64 {
  var least = F64.infinity()
  (fewest, most) = if has_chillers { (1, Int(@chillers.count)) } else { (0, 0) }
  for chillers in fewest..=most {
    for cells in 1..=@towers.cells {
      for speed in reverse 1..1001 {
        steady = Choice { setpoint, cells, fan_speed: F64(speed) / 1000.0, chillers }
        if not @works(steady, wet_bulb, air_factor) { break }

        chiller_kw = @chiller_kw(steady) else panic("a choice that works is on the curves")
        for run_percent in reverse 1..101 {
          choice = Choice { ..steady, run_percent }
          if not @works(choice, wet_bulb, air_factor) { break }
          least = min(least, chiller_kw + @fan_kw(choice, wet_bulb))
        }
      }
    }
  }

  least
}

// Every tenth of a degree, in the order that a plant would drift from a fixed one.
pub fn by_nearness(fixed_tenths: Int) -> List<F64> {
  List
    .filled_by(700, at => at + 1)
    .sorted_by(tenths => ((tenths - fixed_tenths).abs(), -tenths))
    .map(tenths => F64(tenths) / 10.0)
}

// Every multiple of the step, in the order that a setpoint would be rounded to them.
pub fn multiples_near(setpoint: F64, step: F64) -> List<F64> {
  List
    .filled_by(140, at => F64(at + 1) * step)
    .filter(multiple => multiple <= 70.0)
    .sorted_by(multiple => ((multiple - setpoint).abs(), -multiple))
}

pub fn Model.fan_kw(self, choice: Choice, wet_bulb: F64) -> F64 {
  rating = @towers.cell_rating
  heaviness = moist_kg_m3(wet_bulb, @pressure) / moist_kg_m3(float(rating.wet_bulb_c), 101.325)
  running_kw = F64(choice.cells) * rating.fan_kw * heaviness * choice.fan_speed.powi(3)
  running_kw * F64(choice.run_percent) / 100.0
}

// Returns none if the chillers would be overloaded, or their water is off the curves.
pub fn Model.chiller_kw(self, choice: Choice) -> F64? {
  if choice.chillers == 0 { return 0.0 }
  if choice.chillers > @chillers.count { return none }

  (curves, cold, running) = (@chillers.curves[..], choice.setpoint, F64(choice.chillers))
  temperatures = curves.map(curve => float(curve.condenser_water_c))
  capacity = try read_off(temperatures, curves.map(curve => F64(curve.capacity_kw)), cold)
  percent = max(100.0 * @load_kw / running / capacity, @chillers.load_percent[0])
  var powers = List<F64>()
  for curve in curves {
    powers.push(try read_off(@chillers.load_percent, curve.power_kw, percent))
  }

  running * try read_off(temperatures, powers, cold)
}

// Where the air, and the water that it takes to saturate it, have the enthalpy of saturated air.
pub fn Model.wet_bulb(self, weather: Weather) -> F64 {
  moisture = @moisture(weather)
  temperature_where(trial => {
    added = (saturated_moisture(trial, @pressure) - moisture) * 4.186 * trial
    saturated_enthalpy(trial, @pressure) > enthalpy(weather.dry_bulb_c, moisture) + added
  })
}

// The evaporation in m³/h, by Merkel's theory. The program follows the air's moisture up the
// tower. This follows its temperature, and puts the rest of the heat down to evaporation.
pub fn Model.evaporation(
  self,
  choice: Choice,
  weather: Weather,
  wet_bulb: F64,
  air_factor: F64,
) -> F64 {
  air_kg_s = air_factor * @air_kg_s(choice, wet_bulb)
  hot = @hot_water(choice) else panic("the choice has to work")
  colder = choice.water_while_running(hot)
  water_per_kj = air_kg_s / (4.186 * @towers.water_l_s)
  inlet_moisture = @moisture(weather)

  var water = colder, heat = saturated_enthalpy(wet_bulb, @pressure)
  var air = (heat - 2501.0 * inlet_moisture) / (1.006 + 1.86 * inlet_moisture)
  while water < hot {
    force = saturated_enthalpy(water, @pressure) - heat
    contact = min(0.001, (hot - colder) / 5000.0 / (water_per_kj * force))
    sensible = (1.006 + 1.86 * saturated_moisture(water, @pressure)) * (water - air)
    air += contact * sensible / (1.006 + 1.86 * moisture_of(air, heat))
    heat += contact * force
    water += contact * force * water_per_kj
  }

  3.6 * air_kg_s * (moisture_of(air, heat) - inlet_moisture) * F64(choice.run_percent) / 100.0
}

// The same by Poppe's method, which has none of Merkel's shortcuts. It starts from the air's true
// enthalpy, counts the heat of the water that's lost, and lets heat and vapor cross at different
// rates. Vapor beyond saturation turns to fog at once, which makes room for more.
pub fn Model.evaporation_by_poppe(self, choice: Choice, weather: Weather) -> F64 {
  require choice.run_percent == 100

  air_kg_s = @air_kg_s(choice, @wet_bulb(weather))
  hot = @hot_water(choice) else panic("the choice has to work")
  strips = 500
  step = (hot - choice.setpoint) / F64(strips)
  lewis_factor = 0.91

  var moisture = @moisture(weather)
  var heat = enthalpy(weather.dry_bulb_c, moisture)
  for strip in 0..strips {
    water = choice.setpoint + step * (F64(strip) + 0.5)
    air = temperature_where(trial => {
      fog = max(moisture - saturated_moisture(trial, @pressure), 0.0)
      enthalpy(trial, moisture - fog) + fog * 4.186 * trial > heat
    })

    vapor = min(moisture, saturated_moisture(air, @pressure))
    evaporated = saturated_moisture(water, @pressure) - vapor
    gained =
      lewis_factor * (1.006 + 1.86 * vapor) * (water - air) + evaporated * (2501.0 + 1.86 * water)
    contact = 4.186 * step * @towers.water_l_s / air_kg_s / (gained - evaporated * 4.186 * water)
    moisture += contact * evaporated
    heat += contact * gained
  }

  3.6 * air_kg_s * (moisture - @moisture(weather))
}

fn Model.least_power_with(self, chillers: Int, wet_bulb: F64, air_factor: F64) -> F64 {
  var least = F64.infinity()
  for cells in 1..=@towers.cells {
    // Warmer water only needs more air if the chillers draw more, and then it's no better. So the
    // fans slow down from where they were, and then rest for longer than they did.
    var slowest = 1000  // in thousandths
    var shortest = 99   // in percent
    for tenths in 1..=700 {
      from = slowest
      for speed in reverse 1..from + 1 {
        choice = Choice {
          setpoint: F64(tenths) / 10.0,
          cells,
          fan_speed: F64(speed) / 1000.0,
          chillers,
        }

        if not @works(choice, wet_bulb, air_factor) { break }

        chiller_kw = @chiller_kw(choice) else panic("a choice that works is on the curves")
        least = min(least, chiller_kw + @fan_kw(choice, wet_bulb))
        slowest = speed

        longest = shortest
        for run_percent in reverse 1..longest + 1 {
          cycling = Choice { ..choice, run_percent }
          if not @works(cycling, wet_bulb, air_factor) { break }

          least = min(least, chiller_kw + @fan_kw(cycling, wet_bulb))
          shortest = run_percent
        }
      }
    }
  }

  least
}

fn Model.hot_water(self, choice: Choice) -> F64? {
  choice.setpoint + (@load_kw + try @chiller_kw(choice)) / (4.186 * @towers.water_l_s)
}

// Hot water leaves while the fans rest, and the two have to mix to the setpoint.
fn Choice.water_while_running(self, hot: F64) -> F64 {
  ((100.0 * @setpoint - F64(100 - @run_percent) * hot) / F64(@run_percent)).round_to(9)
}

// The Merkel number that the fill has at this ratio of water to air.
fn Model.fill_merkel(self, ratio: F64) -> F64 {
  rating = @towers.cell_rating
  rated_ratio = rating.water_l_s / @rated_air_kg_s()
  rated = merkel(
    float(rating.hot_water_c),
    float(rating.cold_water_c),
    float(rating.wet_bulb_c),
    rated_ratio,
    101.325,
  )
  rated * (ratio / rated_ratio).pow(-@towers.fill_exponent)
}

fn Model.air_kg_s(self, choice: Choice, wet_bulb: F64) -> F64 {
  air_m3_s = F64(choice.cells) * @towers.cell_rating.air_m3_s * choice.fan_speed
  air_m3_s * dry_kg_m3(wet_bulb, @pressure)
}

fn Model.rated_air_kg_s(self) -> F64 {
  @towers.cell_rating.air_m3_s * dry_kg_m3(float(@towers.cell_rating.wet_bulb_c), 101.325)
}

// The dry air in a cubic meter of saturated air.
fn dry_kg_m3(temperature: F64, pressure: F64) -> F64 {
  (pressure - vapor_kpa(temperature)) / (0.287 * (temperature + 273.15))
}

// The same with its vapor, which is an ideal gas too.
fn moist_kg_m3(temperature: F64, pressure: F64) -> F64 {
  dry_kg_m3(temperature, pressure) + vapor_kpa(temperature) / (0.4615 * (temperature + 273.15))
}

// Moisture is in kg of water for each kg of dry air.
fn Model.moisture(self, weather: Weather) -> F64 {
  vapor = weather.humidity_percent / 100.0 * vapor_kpa(weather.dry_bulb_c)
  0.622 * vapor / (@pressure - vapor)
}

fn read_off(xs: [F64], ys: [F64], x: F64) -> F64? {
  if x == xs[0] { return ys[0] }  // There may be only one point.

  for at in 1..xs.size {
    weight = (x - xs[at - 1]) / (xs[at] - xs[at - 1])
    if 0.0 <= weight <= 1.0 { return (1.0 - weight) * ys[at - 1] + weight * ys[at] }
  }

  none
}

// By Simpson's rule, with more strips until it settles. That takes many if the air nears
// saturation.
fn merkel(hot: F64, cold: F64, wet_bulb: F64, ratio: F64, pressure: F64) -> F64 {
  var estimate = 0.0
  for doublings in 2..=14 {
    finer = simpson(hot, cold, wet_bulb, ratio, pressure, strips: 1 << doublings)
    if finer == F64.infinity() or (finer - estimate).abs() < 1e-4 * finer { return finer }
    estimate = finer
  }

  estimate
}

fn simpson(hot: F64, cold: F64, wet_bulb: F64, ratio: F64, pressure: F64, strips: Int) -> F64 {
  step = (hot - cold) / F64(strips)
  inlet = saturated_enthalpy(wet_bulb, pressure)
  var sum = 0.0
  for point in 0..=strips {
    rise = step * F64(point)
    force = saturated_enthalpy(cold + rise, pressure) - inlet - ratio * 4.186 * rise
    if force <= 0.0 { return F64.infinity() }
    weight = if point == 0 or point == strips { 1.0 } else if point % 2 == 1 { 4.0 } else { 2.0 }
    sum += weight / force
  }

  4.186 * sum * step / 3.0
}

fn temperature_where(is_too_warm: fn(F64) -> Bool) -> F64 {
  var low = -80.0, high = 75.0
  for _ in 0..40 {
    trial = (low + high) / 2.0
    if is_too_warm(trial) { high = trial } else { low = trial }
  }

  high
}

fn moisture_of(temperature: F64, heat: F64) -> F64 {
  (heat - 1.006 * temperature) / (2501.0 + 1.86 * temperature)
}

fn enthalpy(temperature: F64, moisture: F64) -> F64 {
  1.006 * temperature + moisture * (2501.0 + 1.86 * temperature)
}

fn saturated_enthalpy(temperature: F64, pressure: F64) -> F64 {
  enthalpy(temperature, saturated_moisture(temperature, pressure))
}

fn saturated_moisture(temperature: F64, pressure: F64) -> F64 {
  vapor = vapor_kpa(temperature)
  0.622 * vapor / (pressure - vapor)
}

// By Buck's formula.
fn vapor_kpa(temperature: F64) -> F64 {
  1.0042 * 0.61121 * ((18.678 - temperature / 234.5) * temperature / (257.14 + temperature)).exp()
}

fn float(temperature: Celsius) -> F64 { F64(temperature.units) / 100.0 }
