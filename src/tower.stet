// A bank of like tower cells: how many to run, how fast and for how long, to get rid of some heat.
import ./air { water_specific_heat }
import ./bisect
import ./merkel { Cooling }
import ./units { Amount, Celsius, Count, Kilowatts, WaterTemperature, degrees }

// What the maker says that one cell does, at sea level and full fan speed. Here and below, a liter
// of water is taken to weigh a kilogram.
pub data Rating {
  water_l_s: Amount,
  air_m3_s: Amount,
  fan_kw: Amount,
  hot_water_c: WaterTemperature,
  cold_water_c: WaterTemperature,
  wet_bulb_c: WaterTemperature,
} where wet_bulb_c < cold_water_c < hot_water_c, "must have wet_bulb_c < cold_water_c < hot_water_c"

pub data Towers {
  cells: Count,
  spare_cells: Size,
  water_l_s: Amount,  // through all of the running cells together
  cell_rating: Rating,
  fill_exponent: FillExponent = 0.6,
  min_fan_percent: FanSpeed = 20,
  min_flow_percent: Amount = 50.0,  // of a cell's rated water flow
  max_flow_percent: Amount = 120.0,
  min_water_c: WaterTemperature = 5,
  max_water_c: WaterTemperature = 55,
  cycles_of_concentration: Cycles = 4.0,
  drift_percent: Drift = 0.005,  // of the water flow
}
  where spare_cells < cells, "must have more cells than spare_cells",
    min_water_c < max_water_c, "must have min_water_c below max_water_c"

pub type Percent = Decimal(1)
pub type FanSpeed = Percent where 0 < it <= 100, "must be above 0 and at most 100"
pub type RunPercent = Int where 1 <= it <= 100
pub type FillExponent = F64 where 0.0 <= it <= 2.0, "must be from 0 to 2"
pub type Cycles = F64 where 1.0 < it <= 100.0, "must be above 1 and at most 100"
pub type Drift = F64 where 0.0 <= it <= 100.0, "must be from 0 to 100"

// Heat to get rid of, and the temperature at which the water has to leave, on average.
pub data Duty { heat_kw: F64, cold_water: Celsius }

// The fans run together for `run_percent` of the time. While they rest, nothing cools or
// evaporates.
pub data Setting { cells: Count, fan_speed: FanSpeed, run_percent: RunPercent = 100 }

// Both are in m³/h. Makeup replaces all that's lost, by evaporation, blowdown and drift.
pub data WaterUse { evaporation: F64, makeup: F64 }

// Why towers could never run, whatever the weather.
pub table Flaw      | message: LogLine {
  too_little_air    | "a cell's rated air flow is too small to carry its rated heat"
  flow_does_not_fit | "no number of cells can take water_l_s within their flow limits and leave the spare"
}

pub Flaw is Shown {
  fn text(self) -> LogLine { @message }
}

// An Amount, with room for the coldest air, which is just over twice as dense as the hottest
// rating's.
type FanPower = Kilowatts where 0 <= it <= 3_000_000_000

// Towers at their site.
pub type Bank {
  pub readonly towers: Towers,
  pub readonly pressure: F64,
  rated_water_to_air: F64,
  rated_merkel_number: F64,
  rated_air_volume: F64,  // in m³ for each kg of dry air
  rated_air_density: F64,
}

pub fn Bank.new(towers: Towers, pressure: F64) -> Bank {
  claim if succeeds { identical(result.towers, towers) }

  rating = towers.cell_rating
  wet_bulb = degrees(rating.wet_bulb_c)
  rated_air_volume = air.saturated_volume(wet_bulb, air.sea_level_pressure)
  rated_air_density = air.saturated_density(wet_bulb, air.sea_level_pressure)
  air_kg_s = rating.air_m3_s / rated_air_volume
  inlet_enthalpy = air.saturated_enthalpy(wet_bulb, air.sea_level_pressure)
  cooling =
    Cooling(degrees(rating.cold_water_c), degrees(rating.hot_water_c), air.sea_level_pressure)
  rated_water_to_air = rating.water_l_s / air_kg_s
  rated_merkel_number =
    cooling.merkel_number(inlet_enthalpy, rated_water_to_air) else fail Flaw.too_little_air
  if towers.cell_counts().is_empty() { fail Flaw.flow_does_not_fit }

  Bank {
    towers,
    pressure,
    rated_water_to_air,
    rated_merkel_number,
    rated_air_volume,
    rated_air_density,
  }
}

// Whether the towers do the duty at this setting, within all of their limits.
pub spec fn Bank.meets(self, duty: Duty, wet_bulb: Celsius, setting: Setting) -> Bool {
  setting.cells + @towers.spare_cells <= @towers.cells
    and @towers.flow_suits(setting.cells)
    and setting.fan_speed >= @towers.min_fan_percent
    and duty.cold_water > wet_bulb
    and duty.cold_water >= @towers.min_water_c
    and @hot_water(duty) <= degrees(@towers.max_water_c)
    and @fans_suffice(duty, wet_bulb, setting)
}

// Fans that cycle have to be at their slowest, and do all of the cooling while they run. This works
// out the colder water for itself, so that a slip in the planner's formula can't change it too.
pub spec fn Bank.fans_suffice(self, duty: Duty, wet_bulb: Celsius, setting: Setting) -> Bool {
  if setting.run_percent == 100 { return @has_enough_fill(@cooling(duty), wet_bulb, setting) }

  hot = @hot_water(duty)
  colder = (hot - (hot - degrees(duty.cold_water)) * 100.0 / F64(setting.run_percent)).round_to(9)
  setting.fan_speed == @towers.min_fan_percent
    and colder > degrees(wet_bulb)
    and colder >= degrees(@towers.min_water_c)
    and @has_enough_fill(Cooling(colder, hot, @pressure), wet_bulb, setting)
}

// The same, and with the fans running for longer too, or all the time at any higher speed. More air
// never cools less, but the proofs can't follow the integral's logarithms to see that.
pub spec fn Bank.surely_meets(self, duty: Duty, wet_bulb: Celsius, setting: Setting) -> Bool {
  opaque
  @meets(duty, wet_bulb, setting)
    and every fan_speed: FanSpeed {
      if fan_speed >= setting.fan_speed {
        @has_enough_fill(@cooling(duty), wet_bulb, Setting { cells: setting.cells, fan_speed })
      }
    }
    and every run_percent: RunPercent {
      if run_percent >= setting.run_percent {
        @fans_suffice(duty, wet_bulb, Setting { ..setting, run_percent })
      }
    }
}

// The setting that does the duty with the least fan power, or none if no setting does it. Of two
// that tie, the one with fewer cells wins.
pub fn Bank.best_setting(self, duty: Duty, wet_bulb: Celsius) -> Setting? {
  claim if result is some(best) { @meets(duty, wet_bulb, best) }
  claim every other: Setting {
    if @surely_meets(duty, wet_bulb, other) {
      result is some(best)
        and (@fan_power(best, wet_bulb), best.cells) <= (@fan_power(other, wet_bulb), other.cells)
    }
  }

  // Shares can tie in whole watts, and the least is still taken.
  claim every other: Setting {
    if result is some(best) and other.cells == best.cells and @surely_meets(duty, wet_bulb, other) {
      best.run_percent <= other.run_percent
    }
  }

  is_in_reach = duty.cold_water > wet_bulb
    and duty.cold_water >= @towers.min_water_c
    and @hot_water(duty) <= degrees(@towers.max_water_c)
  if not is_in_reach { return none }

  settings = @towers.cell_counts().filter_map(cells => @least_setting(duty, wet_bulb, cells))
  prove every other: Setting {
    if @surely_meets(duty, wet_bulb, other) {
      @towers.cell_counts().has(other.cells)
        and @least_setting(duty, wet_bulb, other.cells) is some(least)
        and settings.has(least)
        and @fan_power(least, wet_bulb) <= @fan_power(other, wet_bulb)
    }
  } by {
    if @least_setting(duty, wet_bulb, other.cells) is some(least) {
      busier_fans_use_more(self, wet_bulb, least, other)
    }
  }

  settings.min_by(setting => (@fan_power(setting, wet_bulb), setting.cells))
}

// By the fan laws, power goes as the cube of the speed. This is its average over a cycle.
pub fn Bank.fan_power(self, setting: Setting, wet_bulb: Celsius) -> Kilowatts {
  thousandths = setting.fan_speed.units
  billionths = thousandths * thousandths * thousandths
  full_watts = @full_fan_power(wet_bulb).units * setting.cells
  Kilowatts.units(Int(i128(full_watts) * (billionths * setting.run_percent) / 100_000_000_000))
}

// The temperature at which water comes back to the towers. Without the rounding, water that's
// exactly at a limit could fall on either side of it.
pub fn Bank.hot_water(self, duty: Duty) -> F64 {
  warming = duty.heat_kw / (@towers.water_l_s * water_specific_heat)
  (degrees(duty.cold_water) + warming).round_to(9)
}

// The temperature at which water has to leave while the fans run, for its average to be the duty's.
pub fn Bank.coldest_water(self, duty: Duty, run_percent: RunPercent) -> F64 {
  // Over a cycle, the water loses all that it gained, to within a billionth of a degree.
  claim if 0 <= duty.cold_water <= 70 and 0.0 <= @hot_water(duty) <= 70.0 {
    gained = @hot_water(duty) - F64(duty.cold_water.units) / 100.0
    lost = (@hot_water(duty) - result) * F64(run_percent) / 100.0
    (lost - gained).abs() <= 1e-9
  }

  if run_percent == 100 { return degrees(duty.cold_water) }

  hot = @hot_water(duty)
  (hot - (hot - degrees(duty.cold_water)) * 100.0 / F64(run_percent)).round_to(9)
}

// Whether the fans, while they run, would cool the water to a tenth of a degree below its limit.
// How long they run makes no difference to that.
pub fn Bank.needs_bypass(self, duty: Duty, wet_bulb: Celsius, setting: Setting) -> Bool {
  too_cold: Celsius = @towers.min_water_c - 0.1
  too_cold > wet_bulb
    and @has_enough_fill(Cooling(degrees(too_cold), @hot_water(duty), @pressure), wet_bulb, setting)
}

pub fn Bank.water_use(self, duty: Duty, inlet: air.Air, setting: Setting) -> WaterUse {
  proved require @meets(duty, inlet.wet_bulb, setting)

  share = @cooling(duty, setting.run_percent).evaporated_share(
    @inlet_enthalpy(inlet.wet_bulb),
    inlet.humidity_ratio,
    @water_to_air(setting, inlet.wet_bulb),
  ) else panic("a duty that's met has a Merkel number")
  flow = @towers.water_l_s * 3600.0 / 1000.0
  evaporation = share * flow * setting.share_of_time()

  // Enough has to leave as liquid to carry off the minerals. Drift counts toward that, and blowdown
  // is the rest.
  purge = evaporation / (@towers.cycles_of_concentration - 1.0)
  drift = @towers.drift_percent / 100.0 * flow
  WaterUse { evaporation, makeup: evaporation + max(purge, drift) }
}

// The numbers of cells that may run.
fn Towers.cell_counts(self) -> List<Count> {
  claim every cells: Count {
    result.has(cells) == (cells + @spare_cells <= @cells and @flow_suits(cells))
  }

  var counts = List<Count>()
  for cells in 1..=@cells - @spare_cells {
    if @flow_suits(cells) { counts.push(cells) }
  }

  counts
}

// Too little water leaves part of a cell's fill dry, and too much overflows it.
fn Towers.flow_suits(self, cells: Count) -> Bool {
  percent = 100.0 * @water_l_s / (F64(cells) * @cell_rating.water_l_s)

  // Without the rounding, a flow that's exactly at a limit could fall on either side of it.
  @min_flow_percent <= percent.round_to(6) <= @max_flow_percent
}

// The least that the fans of so many cells can do. Only those that can go no slower may cycle.
fn Bank.least_setting(self, duty: Duty, wet_bulb: Celsius, cells: Count) -> Setting? {
  claim if result is some(least) {
    least.cells == cells
      and least.fan_speed >= @towers.min_fan_percent
      and @fans_suffice(duty, wet_bulb, least)
  }

  claim every other: Setting {
    if other.cells == cells and @surely_meets(duty, wet_bulb, other) {
      result is some(least)
        and least.fan_speed <= other.fan_speed
        and least.run_percent <= other.run_percent
    }
  }

  steady = try @slowest_setting(duty, wet_bulb, cells)
  if steady.fan_speed > @towers.min_fan_percent { return steady }

  run_percent = bisect.lowest_passing(1, 99, trial => {
    @cools_in_time(duty, wet_bulb, Setting { ..steady, run_percent: trial })
  }) else return steady

  Setting { ..steady, run_percent }
}

// The slowest fans that do the duty if they never rest.
fn Bank.slowest_setting(self, duty: Duty, wet_bulb: Celsius, cells: Count) -> Setting? {
  claim if result is some(slowest) {
    slowest.cells == cells
      and slowest.run_percent == 100
      and slowest.fan_speed >= @towers.min_fan_percent
      and @has_enough_fill(@cooling(duty), wet_bulb, slowest)
  }

  claim every other: Setting {
    if other.cells == cells and @surely_meets(duty, wet_bulb, other) {
      result is some(slowest) and slowest.fan_speed <= other.fan_speed
    }
  }

  full_speed: Percent = 100
  cooling = @cooling(duty)
  tenths = try bisect.lowest_passing(@towers.min_fan_percent.units, full_speed.units, trial => {
    @has_enough_fill(cooling, wet_bulb, Setting { cells, fan_speed: Percent.units(trial) })
  })

  Setting { cells, fan_speed: Percent.units(tenths) }
}

proof fn busier_fans_use_more(bank: Bank, wet_bulb: Celsius, light: Setting, busy: Setting) {
  claim if light.cells == busy.cells
      and light.fan_speed <= busy.fan_speed
      and light.run_percent <= busy.run_percent {
    bank.fan_power(light, wet_bulb) <= bank.fan_power(busy, wet_bulb)
  }

  // The proof is much quicker with the cubes compared first.
  (low, high) = (light.fan_speed.units, busy.fan_speed.units)
  prove if low <= high and light.run_percent <= busy.run_percent {
    low * low * low * light.run_percent <= high * high * high * busy.run_percent
  }
}

// Whether the fans get rid of all of the heat while they run, without making the water too cold.
fn Bank.cools_in_time(self, duty: Duty, wet_bulb: Celsius, setting: Setting) -> Bool {
  coldest = @coldest_water(duty, setting.run_percent)
  coldest > degrees(wet_bulb)
    and coldest >= degrees(@towers.min_water_c)
    and @has_enough_fill(@cooling(duty, setting.run_percent), wet_bulb, setting)
}

// Compares the Merkel number that the cooling takes with the one that the fill has at these flows.
// A part in a billion is allowed for rounding, so that cells can do exactly their rated duty.
fn Bank.has_enough_fill(self, cooling: Cooling, wet_bulb: Celsius, setting: Setting) -> Bool {
  water_to_air = @water_to_air(setting, wet_bulb)
  needed = cooling.merkel_number(@inlet_enthalpy(wet_bulb), water_to_air) else return false
  share_of_rated = (@rated_water_to_air / water_to_air).pow(@towers.fill_exponent)
  needed <= @rated_merkel_number * share_of_rated * (1.0 + 1e-9)
}

fn Bank.cooling(self, duty: Duty, run_percent: RunPercent = 100) -> Cooling {
  Cooling(@coldest_water(duty, run_percent), @hot_water(duty), @pressure)
}

// In Merkel's theory, air has the enthalpy of saturated air at its wet bulb.
fn Bank.inlet_enthalpy(self, wet_bulb: Celsius) -> F64 {
  air.saturated_enthalpy(degrees(wet_bulb), @pressure)
}

// A fan moves the same volume in every weather. Here and below, that air is taken to be saturated
// at its wet bulb, as the rating's is.
fn Bank.water_to_air(self, setting: Setting, wet_bulb: Celsius) -> F64 {
  relative_water = @towers.water_l_s / (F64(setting.cells) * @towers.cell_rating.water_l_s)
  relative_dry_air = @rated_air_volume / air.saturated_volume(degrees(wet_bulb), @pressure)
  @rated_water_to_air * relative_water / (setting.relative_speed() * relative_dry_air)
}

// What one cell's fan draws at full speed.
fn Bank.full_fan_power(self, wet_bulb: Celsius) -> FanPower {
  relative_density = air.saturated_density(degrees(wet_bulb), @pressure) / @rated_air_density
  units.to_nearest_watt(@towers.cell_rating.fan_kw * relative_density)
}

fn Setting.relative_speed(self) -> F64 { F64(@fan_speed.units) / 1000.0 }

fn Setting.share_of_time(self) -> F64 { F64(@run_percent) / 100.0 }
