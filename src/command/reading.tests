fn ohms(floor: Ohms, rest: List<Digit> = []) -> Reading { :ohms(ExactOhms { floor, rest }) }

test "a reading keeps every decimal place, however it's spelled" {
  spelling = each("+1.23456789E-01", ".123456789", "00.12345678900", "123456789.e-009")
  expect parse(spelling) == ohms(0.123456, [7, 8, 9])
  expect parse("1e-7") == ohms(0, [1])
  expect parse("1e-999") == ohms(0, List.filled(992, Digit(0)) + [1])
  expect parse("0.{"3".repeat(6000)}") == ohms(0.333333, List.filled(5994, Digit(3)))
}

test "a reading above the largest resistance is refused, by however little" {
  expect parse("9223372036854.775807") == ohms(max_ohms)
  expect parse("9223372036854.7758069") == ohms(9_223_372_036_854.775806, [9])
  expect parse(each("9223372036854.77580701", "9223372036854.775808", "1e13", "1e999")) is none
}

test "9.9E+37 is open however it's spelled, and no number near it is" {
  expect parse(each("+9.90000000E+37", "9.9e37", "99E+36", ".0099e040", "99{"0".repeat(36)}"))
    == :open
  expect parse(each("9.91E+37", "-9.9E+37", "9.9E+36", "9.9E+38", "9.9{"0".repeat(60)}1e37"))
    is none
  expect parse("9.9E-37") == ohms(0, List.filled(30, Digit(0)) + [9, 9])
}

test "a negative reading counts as 0 from -0.01 up, and is refused below that" {
  expect parse(each("-0", "-1e-999", "-2.0E-03", "-0.00999999999", "-0.01", "-1.00000000E-02"))
    == ohms(0)
  expect parse(each("-0.01{"0".repeat(60)}1", "-0.0100001", "-0.011", "-1", "-1e13")) is none
}

test "what isn't a number is refused" {
  expect parse(each("OPEN", "nan", "inf", "1,000", "0.123_4567", "0.1234567Ω", "1e-0007")) is none
}

// Calls `check` with `start`, and with all that it becomes by up to `more` of these pieces.
fn for_each_spelling(start: Str, more: Int, check: fn(Str)) {
  check(start)
  if more == 0 { return }
  for piece in ["0", "7", "00", ".", "+", "-", "e", "E", "x"] {
    for_each_spelling(start + piece, more - 1, check)
  }
}

test "a number has the same spellings as a limit, and the same value" {
  for_each_spelling("", 5, text => {
    number = read_number(text)
    if Resistance.read(text) is some(limit) {
      expect number is some(found)
        and found.is_negative == (limit < 0)
        and magnitude(found) == ExactOhms(Ohms(limit.abs()))
    }

    // Zero is never too large or too precise, so only its spelling can get it refused.
    expect (number is none) == (Resistance.read(text.replace("7", "0")) is none)
  })
}
