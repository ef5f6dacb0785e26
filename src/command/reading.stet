// Reads the last word of a `measure` line, as a meter sends it.
pub module

import rules/connector_map { Ohms, Resistance, parse_ohms }
import rules/exact_ohms { Digit, ExactOhms, max_ohms }
import rules/run { Reading }

// A number of any size or precision: 0.DIGITS times ten to the power of `point`. The digits neither
// begin nor end with a zero, so a number has one spelling. Zero has none, and isn't negative.
data Number { is_negative: Bool = false, digits: List<Digit> = [], point: Int = 0 }

// A meter sends 9.9E+37 when it's over its range.
const over_range = Number { digits: [9, 9], point: 38 }

// How far below 0 a meter may read a short wire, once its leads are nulled.
const max_offset: Ohms = 0.01

pub fn parse_reading(text: Str) -> Reading? {
  // Any number that could be a limit is a reading of just that resistance.
  claim if text != "open" and parse_ohms(text) is some(ohms) { result == :ohms(ExactOhms(ohms)) }

  // The harm that must never happen: a meter that reads below 0 passes a dead short as isolated.
  claim if text.starts_with("-") and result is some(reading) { reading == :ohms(ExactOhms(0)) }

  if text == "open" { return :open }

  // The path below gives these numbers the same value, but that's only tested. Reading them just as
  // a map's limits are read is what proves the first claim.
  if parse_ohms(text) is some(ohms) { return :ohms(ExactOhms(ohms)) }

  number = try read_number(text)
  if number == over_range { return :open }
  ohms = try magnitude(number)
  if not number.is_negative { return :ohms(ohms) }
  if ohms.is_above(max_offset) { none } else { :ohms(ExactOhms(0)) }
}

// Takes the same spellings as `Decimal.read`.
fn read_number(text: Str) -> Number? {
  (mantissa, exponent) = without_sign(text).cut_in(ascii_set("eE"))
  (whole, fraction) = mantissa.cut('.')
  written = whole + (fraction else "")
  if written.is_empty() or not written.bytes.all(byte => byte.is_digit()) { return none }
  shift = if exponent is some(power) { try read_exponent(power) } else { 0 }

  significant = written.trim_start_chars("0")
  if significant.is_empty() { return Number {} }
  Number {
    is_negative: text.starts_with("-"),
    digits: significant.trim_end_chars("0").bytes.map(byte => Digit(byte - '0')),
    point: whole.size - (written.size - significant.size) + shift,
  }
}

fn read_exponent(text: Str) -> Int? {
  if without_sign(text).size > 3 { none } else { text.to_int() }
}

fn without_sign(text: Str) -> Str { text.strip_prefix("-") else text.trim_prefix("+") }

// Returns the number without its sign, or none if that's above the largest resistance.
fn magnitude(number: Number) -> ExactOhms? {
  // The floor has this many of the digits. Zeros fill any places before or after them.
  floor_size = number.point + Resistance.places
  var digits = List.filled(max(-floor_size, 0), Digit(0)) + number.digits
  digits.grow_to(max(floor_size, 0), 0)
  rest = digits.split_off(max(floor_size, 0))

  var units = 0
  for digit in digits { units = try (try units.checked_mul(10)).checked_add(digit) }
  floor = Ohms.units(units)
  if floor == max_ohms and not rest.is_empty() { return none }
  ExactOhms { floor, rest }
}
