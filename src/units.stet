// The kinds of number that the other modules share.

// A temperature, or a difference between two. It's exact, so rounding can't tip a rule that
// compares temperatures.
pub type Celsius = Decimal(2)

// A temperature as it's given on the command line.
pub type Tenths = Decimal(1)

// Electric power, to the watt. It's exact, so any two totals can be compared.
pub type Kilowatts = Decimal(3)

// A length of time. It's exact, so none is lost in a sum.
pub type Hours = Decimal(2)

// Watts times hundredths of an hour. One row of the largest plant's would overflow an Int.
pub type Energy = i128
pub const energy_per_kwh = 100_000

pub type WaterTemperature = Celsius where 0 < it <= 70, "must be above 0 and at most 70"

// A flow, a power or a heat, and a number of machines. The ranges are far wider than any plant's,
// and keep every result finite.
pub type Amount = F64 where 0.001 <= it <= 1e9, "must be from 0.001 to 1,000,000,000"
pub type Count = Int where 1 <= it <= 1000, "must be from 1 to 1,000"

// What a Count of machines can draw, with room for rounding.
pub type Power = Kilowatts where 0 <= it <= 2_000_000_000_000

// Converts a temperature for use in a formula.
pub fn degrees(temperature: Celsius) -> F64 { F64(temperature.units) / 100.0 }

// Returns none if it's too large to be held in hundredths.
pub fn from_tenths(temperature: Tenths) -> Celsius? {
  claim if result is some(exact) { exact.units == 10 * temperature.units }

  Celsius.from_decimal(temperature, :down)
}

pub fn kilowatts(power: Kilowatts) -> F64 { F64(power.units) / 1000.0 }

pub fn to_nearest_watt(power_kw: F64) -> Power {
  Kilowatts.from_float(power_kw, :half_even) else panic("a Count times an Amount fits")
}

expect degrees(-12.25) == -12.25
expect from_tenths(32.8) == 32.8
expect to_nearest_watt(1.2346) == 1.235
