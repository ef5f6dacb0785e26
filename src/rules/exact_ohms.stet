// A measured resistance, with all of its decimal places. Rounding could carry it across a limit, so
// that's only for showing it.
pub module

import bytes { Bytes }
import ./connector_map { Ohms }

pub const max_ohms: Ohms = 9_223_372_036_854.775807

// It isn't a u8, since a list of ranged bytes isn't proved to read back as it was saved.
pub type Digit = Int where 0 <= it <= 9

// `floor` has the first six decimal places, and `rest` has the others. `rest` never ends in a zero,
// so a number has one spelling, and comparing the fields in turn compares the numbers.
pub data ExactOhms { floor: Ohms, rest: List<Digit> = [] }
  where rest.is_empty() or (rest[rest.size - 1] != 0 and floor < max_ohms)

ExactOhms is Ordered

// A reading used to be saved as Ohms.
pub ExactOhms is Bytes {
  version = 2
  fn upgrade(take old: Ohms) -> ExactOhms { ExactOhms(old) }
}

pub fn ExactOhms.new(ohms: Ohms) -> ExactOhms { ExactOhms { floor: ohms } }

pub fn ExactOhms.is_below(self, limit: Ohms) -> Bool {
  claim result == (excess(self, limit) < 0)

  @floor < limit
}

pub fn ExactOhms.is_above(self, limit: Ohms) -> Bool {
  claim result == (excess(self, limit) > 0)

  @floor > limit or (@floor == limit and not @rest.is_empty())
}

// How far the resistance is above the limit, counted in its last decimal place. It's negative if
// the resistance is below the limit.
pub spec fn excess(ohms: ExactOhms, limit: Ohms) -> Int {
  with_digits(ohms.floor.units - limit.units, ohms.rest)
}

spec fn with_digits(number: Int, digits: [Digit]) -> Int {
  claim (result < 0) == (number < 0)
  claim if number > 0 { result > 0 }

  last = digits.last() else return number
  10 * with_digits(number, digits[..digits.size - 1]) + last
}

// Rounds to the nearest Ohms, a half going up.
pub fn ExactOhms.rounded(self) -> Ohms {
  claim if @rest.is_empty() { result == @floor }

  if @rest.first() is some(5..=9) { @floor + 0.000001 } else { @floor }
}

// Returns how far it is from the limit, to the nearest Ohms, a half going up.
pub fn ExactOhms.distance_to(self, limit: Ohms) -> Ohms {
  claim if @rest.is_empty() { result.units == excess(self, limit).abs() }

  if not @is_below(limit) { return @rounded() - limit }

  // Below the limit, a half that takes the resistance up would take the distance down.
  limit - if @rest == [5] { @floor } else { @rounded() }
}
