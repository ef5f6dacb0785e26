import rules/connector_map { Pair }

const limits = "continuity 0.5\nisolation 1e6\n"

fn problem(text: Str) -> Text {
  _ = parse(text) catch e { return e.message }
  "none"
}

test "a map has wires, splices and spare pins" {
  map = parse("\u{FEFF}# W1\r\n{limits}\npins A B C # J1\r\npins D E F\nconnect E A\nconnect B D F")
  expect map.continuity_limit == 0.5 and map.isolation_limit == 1_000_000
  expect map.pins.map(pin => "{pin.name}{pin.net}").join(" ") == "A0 B1 C2 D1 E0 F1"
}

test "the order of connections doesn't matter" {
  expect parse("{limits}pins A B C D\nconnect A B\nconnect C D")
    == parse("{limits}pins A B C D\nconnect D C\nconnect B A")
}

test "a mistake is refused, with its line" {
  expect problem("{limits}pins A B A") == "line 3: pin A is listed twice"
  expect problem("{limits}pins A B\nconnect A C") == "line 4: pin C isn't on an earlier pins line"
  expect problem("{limits}pins A B C\nconnect A B\nconnect B C")
    .starts_with("line 5: pin B is already connected")
  expect problem("{limits}pins A B\nconnect A A").starts_with("line 4: pin A is already connected")
  expect problem("{limits}pins A B\nconnect A").starts_with("line 4: expected")
  expect problem("{limits}pins A\u{1B} B") == "line 3: a pin's name has a control character"
  expect problem("{limits}isolation 5") == "line 3: that limit is already set"
  expect problem("continuity -1") == "line 1: -1 isn't a resistance in ohms"
}

test "a map needs both limits and a pair to test" {
  expect problem("") == "there's no continuity limit"
  expect problem("continuity 1\npins A B") == "there's no isolation limit"
  expect problem("{limits}pins A") == "a map needs at least two pins"
  expect problem("continuity 1e6\nisolation 0.5\npins A B")
    == "the continuity limit is above the isolation limit"
}

test "a damaged map is read or refused, and never panics" (position: u16, new_byte: u8) {
  var text = copy "{limits}pins A B C\nconnect A C # wire\n".bytes
  text[Int(position) % text.size] = new_byte
  _ = problem(text.utf8_lossy())
}

type Wire = Int where 0 <= it < 6
type Rank = Int where 0 <= it < 4

// `rank` orders a pin on its `connect` line. A pin with no wire, or alone on one, is spare.
data DrawnPin { wire: Wire?, rank: Rank, starts_line: Bool }
type DrawnPins = List<DrawnPin> where it.size >= 2

table LineEnd | text: Str {
  unix        | "\n"
  windows     | "\r\n"
  comment     | "\t# connect P1 P2\n\n"
}

test "two pins should connect exactly when a connect line names both" (
  pins: DrawnPins,
  a_limit: Ohms,
  other_limit: Ohms,
  end: LineEnd,
) {
  var names = List<Text>()
  for at in 0..pins.size { names.push("P{pins.size - at}") }
  (continuity, isolation) = (min(a_limit, other_limit), max(a_limit, other_limit))

  var text = "isolation {isolation}", is_on_pins_line = false
  var listed = List<(DrawnPin, Text)>()
  for at, pin in pins {
    if pin.starts_line or not is_on_pins_line { text.add("{end.text}pins") }
    text.add(" {names[at]}")
    is_on_pins_line = true
    listed.push((pin, names[at]))

    // A wire's line comes as soon as its last pin is listed, so more pins may follow it.
    if pin.wire is none or pins[at + 1..].any(later => later.wire == pin.wire) { continue }
    wired = listed.filter(each => each.0.wire == pin.wire).sorted_by(each => each.0.rank)
    if wired.size < 2 { continue }
    text.add("{end.text}connect {wired.map(each => Text(each.1)).join(" ")}")
    is_on_pins_line = false
  }

  map = parse("{text}{end.text}continuity {continuity}")
  expect map.continuity_limit == continuity and map.isolation_limit == isolation
  expect map.pins.map(pin => Text(pin.name)) == names
  for second in 1..pins.size {
    for first in 0..second {
      is_wired = pins[first].wire is not none and pins[first].wire == pins[second].wire
      expect map.should_connect(Pair { first, second }) == is_wired
    }
  }
}

table Word   | text: Str {
  plain      | "C"
  hash_last  | "RST#"
  hash_first | "#1"
  two_hashes | "##"
  lone_hash  | "#"
}

test "each word before a lone # is a pin that's listed or connected, or the map is refused for it" (
  drawn: Set<Word>,
  is_connect_line: Bool,
) {
  words = drawn.keys().map(word => Text(word.text))
  names = words[..words.find("#") else words.size]
  text = if is_connect_line {
    "{limits}pins A B C RST#\nconnect A B {words.join(" ")}"
  } else {
    "{limits}\npins A B {words.join(" ")}"
  }

  if names.first_where(name => name.starts_with("#")) is some(name) {
    expect problem(text).starts_with("line 4: {name} ")
    return
  }

  pins = parse(text).pins.filter(pin => not is_connect_line or pin.net == 0)
  expect pins.map(pin => Text(pin.name)).sorted() == (copy names + ["A", "B"]).sorted()
}
