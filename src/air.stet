// The properties of moist air, by the formulas in chapter 1 of ASHRAE's Fundamentals.
//
// Temperatures are in °C and pressures in kPa. A humidity ratio is in kg, an enthalpy in kJ and a
// volume in m³, each for one kg of dry air. Saturation is over liquid water even below freezing,
// since that's what a tower holds, and how weather stations report humidity.
import ./bisect
import ./units { Celsius, degrees }

pub const sea_level_pressure = 101.325
pub const water_specific_heat = 4.186  // kJ/(kg K), like the next two
const dry_air_specific_heat = 1.006
const vapor_specific_heat = 1.86
const latent_heat = 2501.0             // kJ/kg at 0 °C
const dry_air_gas_constant = 0.287042  // kJ/(kg K)
const molar_mass_ratio = 0.621945      // of water to dry air
const freezing_kelvin = 273.15

// These cover the inhabited world. The formulas need water to be well short of boiling, which it
// does at 83 °C at the highest elevation.
pub type DryBulb = F64 where -70.0 <= it <= 60.0, "must be from -70 to 60"
pub type Elevation = F64 where -500.0 <= it <= 5000.0, "must be from -500 to 5000"
pub type RelativeHumidity = F64 where 0.0 <= it <= 100.0, "must be from 0 to 100"

// Every wet bulb of such air lies between these.
pub const lowest_wet_bulb: Celsius = -71
pub const highest_wet_bulb: Celsius = 60

// All that a tower needs to know of the air that it takes in.
pub data Air { wet_bulb: Celsius, humidity_ratio: F64 }

// The wet bulb is rounded up, so water that's warmer than it is warmer than the exact one too.
pub fn Air.new(dry_bulb: DryBulb, humidity: RelativeHumidity, pressure: F64) -> Air {
  humidity_ratio = humidity_ratio_of(humidity / 100.0 * saturation_pressure(dry_bulb), pressure)
  hundredths = bisect.lowest_passing(lowest_wet_bulb.units, highest_wet_bulb.units, trial => {
    wet_bulb = degrees(Celsius.units(trial))
    wet_bulb >= dry_bulb or humidity_ratio_by_bulbs(dry_bulb, wet_bulb, pressure) >= humidity_ratio
  }) else panic("a wet bulb is never above its dry bulb")

  Air { wet_bulb: Celsius.units(hundredths), humidity_ratio }
}

// The pressure of the standard atmosphere, so many meters above sea level.
pub fn pressure_at(elevation: Elevation) -> F64 {
  sea_level_pressure * (1.0 - 2.25577e-5 * elevation).pow(5.2559)
}

pub fn saturated_humidity_ratio(temperature: F64, pressure: F64) -> F64 {
  humidity_ratio_of(saturation_pressure(temperature), pressure)
}

pub fn saturated_enthalpy(temperature: F64, pressure: F64) -> F64 {
  dry_air_specific_heat * temperature
    + saturated_humidity_ratio(temperature, pressure) * vapor_enthalpy(temperature)
}

pub fn saturated_volume(temperature: F64, pressure: F64) -> F64 {
  dry_air_pressure = pressure - saturation_pressure(temperature)
  dry_air_gas_constant * (temperature + freezing_kelvin) / dry_air_pressure
}

// In kg/m³, with the vapor included.
pub fn saturated_density(temperature: F64, pressure: F64) -> F64 {
  (1.0 + saturated_humidity_ratio(temperature, pressure)) / saturated_volume(temperature, pressure)
}

// The vapor's pressure in saturated air. Hyland and Wexler's formula is for pure vapor, and air
// holds a little more than that.
fn saturation_pressure(temperature: F64) -> F64 {
  enhancement_factor = 1.0045
  kelvin = temperature + freezing_kelvin
  log_pascals = -5.8002206e3 / kelvin
    + 1.3914993
    - 4.8640239e-2 * kelvin
    + 4.1764768e-5 * kelvin.powi(2)
    - 1.4452093e-8 * kelvin.powi(3)
    + 6.5459673 * kelvin.ln()
  enhancement_factor * log_pascals.exp() / 1000.0
}

fn humidity_ratio_of(vapor_pressure: F64, pressure: F64) -> F64 {
  molar_mass_ratio * vapor_pressure / (pressure - vapor_pressure)
}

fn vapor_enthalpy(temperature: F64) -> F64 { latent_heat + vapor_specific_heat * temperature }

// The humidity ratio of air that evaporation alone would cool from `dry_bulb` to `wet_bulb`.
fn humidity_ratio_by_bulbs(dry_bulb: F64, wet_bulb: F64, pressure: F64) -> F64 {
  liquid = water_specific_heat * wet_bulb
  latent = saturated_humidity_ratio(wet_bulb, pressure) * (vapor_enthalpy(wet_bulb) - liquid)
  sensible = dry_air_specific_heat * (dry_bulb - wet_bulb)
  (latent - sensible) / (vapor_enthalpy(dry_bulb) - liquid)
}
