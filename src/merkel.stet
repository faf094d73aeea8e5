// Merkel's theory of a counterflow tower. Heat passes from water to air in proportion to a driving
// force: the enthalpy of saturated air at the water's temperature, less that of the air going by.
// The size of tower that a job takes is its Merkel number,
//
//   KaV/L = ∫ cp dT / driving force, from the cold water to the hot.
//
// `water_to_air` is always L/G, the flow of water over that of dry air, by mass.
import ./air { water_specific_heat }

const slices = 32

// Water that's cooled from one temperature to another. This holds the part of the integral that's
// the same in every weather and at every fan speed.
pub type Cooling {
  cold: F64,
  slice_degrees: F64,
  pressure: F64,
  saturated_enthalpies: List<F64>,  // at the edges of the slices, coldest first
}

pub fn Cooling.new(cold: F64, hot: F64, pressure: F64) -> Cooling {
  slice_degrees = (hot - cold) / F64(slices)
  saturated_enthalpies = List.filled_by(slices + 1, edge => {
    air.saturated_enthalpy(cold + F64(edge) * slice_degrees, pressure)
  })

  Cooling { cold, slice_degrees, pressure, saturated_enthalpies }
}

// Returns none if the air would be saturated before it had taken all the heat, so that no tower of
// any size could do the job.
pub fn Cooling.merkel_number(self, inlet_enthalpy: F64, water_to_air: F64) -> F64? {
  var total = 0.0
  for slice in 0..slices {
    total += try @slice_number(slice, inlet_enthalpy, water_to_air)
  }

  total
}

// The share of the water that evaporates, or none if there's no Merkel number. In each slice, the
// air's humidity closes on saturation at the same rate as its enthalpy does.
pub fn Cooling.evaporated_share(
  self,
  inlet_enthalpy: F64,
  inlet_humidity_ratio: F64,
  water_to_air: F64,
) -> F64? {
  // The gain is kept apart from the inlet's humidity, since a tiny one would be lost in it.
  var gain = 0.0
  for slice in 0..slices {
    transfer_units = water_to_air * try @slice_number(slice, inlet_enthalpy, water_to_air)
    water = @cold + (F64(slice) + 0.5) * @slice_degrees
    room = air.saturated_humidity_ratio(water, @pressure) - inlet_humidity_ratio - gain
    gain += room * (1.0 - (-transfer_units).exp())
  }

  gain / water_to_air
}

// The integral over one slice, across which the driving force is taken to change linearly. Unlike
// the customary four-point rule, this grows without limit as the water nears the wet bulb.
fn Cooling.slice_number(self, slice: Int, inlet_enthalpy: F64, water_to_air: F64) -> F64? {
  heat = water_specific_heat * @slice_degrees
  air_below = inlet_enthalpy + water_to_air * heat * F64(slice)
  force_below = @saturated_enthalpies[slice] - air_below
  force_above = @saturated_enthalpies[slice + 1] - (air_below + water_to_air * heat)
  if force_below <= 0.0 or force_above <= 0.0 { return none }
  heat / logarithmic_mean(force_below, force_above)
}

fn logarithmic_mean(a: F64, b: F64) -> F64 {
  // The formula tends to 0 / 0 as the two meet, where the plain mean is as good.
  if (a - b).abs() < 1e-6 * a { (a + b) / 2.0 } else { (a - b) / (a / b).ln() }
}
