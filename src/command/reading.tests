import big { Nat }
import random

fn ohms(floor: Ohms, rest: List<Digit> = []) -> Reading { :ohms(ExactOhms { floor, rest }) }

test "a reading keeps every decimal place, however it's spelled" {
  spelling = each("+1.23456789E-01", ".123456789", "00.12345678900", "123456789.e-009")
  expect parse_reading(spelling) == ohms(0.123456, [7, 8, 9])
  expect parse_reading("1e-7") == ohms(0, [1])
  expect parse_reading("1e-999") == ohms(0, List.filled(992, Digit(0)) + [1])
  expect parse_reading("0.{"3".repeat(6000)}") == ohms(0.333333, List.filled(5994, Digit(3)))
}

test "a reading above the largest resistance is refused, by however little" {
  expect parse_reading("9223372036854.775807") == ohms(max_ohms)
  expect parse_reading("9223372036854.7758069") == ohms(9_223_372_036_854.775806, [9])
  expect parse_reading(each("9223372036854.77580701", "9223372036854.775808", "1e13", "1e999"))
    is none
}

test "9.9E+37 is open however it's spelled, and no number near it is" {
  expect parse_reading(
    each("+9.90000000E+37", "9.9e37", "99E+36", ".0099e040", "99{"0".repeat(36)}")
  ) == :open
  expect parse_reading(
    each("9.91E+37", "-9.9E+37", "9.9E+36", "9.9E+38", "9.9{"0".repeat(60)}1e37")
  ) is none
  expect parse_reading("9.9E-37") == ohms(0, List.filled(30, Digit(0)) + [9, 9])
}

test "a negative reading counts as 0 from -0.01 up, and is refused below that" {
  expect parse_reading(
    each("-0", "-1e-999", "-2.0E-03", "-0.00999999999", "-0.01", "-1.00000000E-02")
  ) == ohms(0)
  expect parse_reading(each("-0.01{"0".repeat(60)}1", "-0.0100001", "-0.011", "-1", "-1e13"))
    is none
}

test "what isn't a number is refused" {
  expect parse_reading(each("OPEN", "nan", "inf", "1,000", "0.123_4567", "0.1234567Ω", "1e-0007"))
    is none
}

// Calls `check` with `start`, and with all that it becomes by up to `more` of these pieces.
fn for_each_spelling(start: Str, more: Int, check: fn(Str)) {
  check(start)
  if more == 0 { return }
  for piece in ["0", "7", "00", ".", "+", "-", "e", "E", "x"] {
    for_each_spelling(start + piece, more - 1, check)
  }
}

test "a number has the same spellings as a limit, and the same value" {
  for_each_spelling("", 5, text => {
    number = read_number(text)
    if Resistance.read(text) is some(limit) {
      expect number is some(found)
        and found.is_negative == (limit < 0)
        and magnitude(found) == ExactOhms(Ohms(limit.abs()))
    }

    // Zero is never too large or too precise, so only its spelling can get it refused.
    expect (number is none) == (Resistance.read(text.replace("7", "0")) is none)
  })
}

fn nat(digits: Str) -> Nat { Nat.parse_decimal(digits) else panic("they're digits") }

// The model counts in units this many places after the point, so that every number is whole.
const model_places = 120

fn scaled(digits: Str, exponent: Int) -> Nat { nat(digits + "0".repeat(model_places + exponent)) }

// README.md's rules for a reading, in whole numbers. The number is DIGITS times ten to the power of
// `exponent`.
fn check_against_model(text: Str, is_negative: Bool, digits: Str, exponent: Int) {
  size = scaled(digits, exponent)
  reading = parse_reading(text)
  if is_negative {
    expect reading == if size.compare(scaled("1", -2)) <= 0 { some(ohms(0)) } else { none }
  } else if size == scaled("99", 36) {
    expect reading == :open
  } else if size.compare(scaled("9223372036854775807", -6)) > 0 {
    expect reading is none
  } else {
    expect reading is some(:ohms(exact))
      and scaled(
        "{exact.floor.units}{exact.rest.map(digit => "{digit}").join("")}",
        -6 - exact.rest.size,
      ) == size
  }
}

test "numbers near each edge, in many spellings, are read as whole-number arithmetic says" {
  (edge, edge_exponent) = each<(Str, Int)>(
    ("0", 0),
    ("1", -2),
    ("5", -7),
    ("98", 36),
    ("99", 36),
    ("123456789", -9),
    ("9223372036854775806", -6),
    ("9223372036854775807", -6),
  )
  var rng = random.new(u64(edge.size))
  for _ in 0..1000 {
    tail = ["0", "9"][rng.below(2)].repeat(rng.below(25)) + ["", "1", "5"][rng.below(3)]
    digits = "0".repeat(rng.below(3)) + edge + tail
    exponent = edge_exponent - tail.size + [0, 0, -1, 1, rng.below(40) - 30][rng.below(5)]
    sign = ["", "+", "-"][rng.below(3)]
    point = rng.below(digits.size + 1)
    power = exponent + digits.size - point
    text = "{sign}{digits[..point]}.{digits[point..]}{["e", "E"][rng.below(2)]}{power}"
    check_against_model(text, sign == "-", digits, exponent)
  }
}
