// Finds the lowest whole number from `low` to `high` that passes, given a test that goes on passing
// once it has passed. Returns none if even `high` fails.
pub fn lowest_passing(low: Int, high: Int, passes: fn(Int) -> Bool) -> Int? {
  require low <= high

  claim (result is none) == not passes(high)
  claim if result is some(found) {
    low <= found <= high and passes(found) and (found == low or not passes(found - 1))
  }

  if not passes(high) { return none }

  var from = low, passing = high
  while from < passing {
    invariant low <= from <= passing <= high
    invariant passes(passing) and (from == low or not passes(from - 1))

    middle = from + (passing - from) / 2
    if passes(middle) { passing = middle } else { from = middle + 1 }
  }

  passing
}

test "finds the same number as counting up would" {
  threshold = each(-8..=8)
  expected = [-3, -2, -1, 0, 1, 2, 3, 4].filter(n => n >= threshold).min()
  expect lowest_passing(-3, 4, n => n >= threshold) == expected
}
