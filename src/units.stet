// The kinds of number that the other modules share.

// A temperature, or a difference between two. It's exact, so rounding can't tip a rule that
// compares temperatures.
pub type Celsius = Decimal(2)

// Converts a temperature for use in a formula.
pub fn degrees(temperature: Celsius) -> F64 { F64(temperature.units) / 100.0 }

expect degrees(-12.25) == -12.25
