test "a digit in any place puts a resistance off its limit" {
  rest: List<Digit> = List.filled(each(0, 1, 50), Digit(0)) + [1]
  just_over = ExactOhms { floor: 0.5, rest }
  expect just_over.is_above(0.5) and not just_over.is_below(0.5)
  just_under = ExactOhms { floor: 0.499999, rest: List.filled(rest.size, Digit(9)) }
  expect just_under.is_below(0.5) and not just_under.is_above(0.5)
  expect not ExactOhms(0.5).is_below(0.5) and not ExactOhms(0.5).is_above(0.5)
}

type FewDigits = List<Digit> where it.size <= 4

// Returns a resistance of up to ten decimal places, and the same as a count of its tenth place.
fn drawn_ohms(millionths: u8, digits: FewDigits) -> (ExactOhms, Int) {
  var rest = List<Digit>(), count = Int(millionths % 4)
  for at in 0..4 {
    rest.push(digits.get(at) else 0)
    count = count * 10 + rest[at]
  }

  while rest.last() == 0 { _ = rest.pop() }
  (ExactOhms { floor: Ohms.units(millionths % 4), rest }, count)
}

test "resistances are ordered as numbers" (a: (u8, FewDigits), b: (u8, FewDigits)) {
  (first, first_count) = drawn_ohms(a.0, a.1)
  (second, second_count) = drawn_ohms(b.0, b.1)
  expect (first < second) == (first_count < second_count)
  expect (first == second) == (first_count == second_count)
}

test "a resistance and its distance to a limit go to the nearest millionth, a half going up" (
  millionths: u8,
  drawn: FewDigits,
) {
  (ohms, count) = drawn_ohms(millionths, each<FewDigits>(drawn, [5], [5, 0, 0, 1], [4, 9, 9, 9]))
  expect ohms.rounded().units == (count + 5000) / 10_000
  for limit in 0..6 {
    expect ohms.distance_to(Ohms.units(limit)).units
      == ((count - limit * 10_000).abs() + 5000) / 10_000
  }
}
