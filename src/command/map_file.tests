import rules/connector_map { Pair }

const limits = "continuity 0.5\nisolation 1e6\n"

fn problem(text: Str) -> Text {
  _ = parse(text) catch e { return e.message }
  "none"
}

test "a map has wires, splices and spare pins" {
  map = parse("\u{FEFF}# W1\r\n{limits}\npins A B C # J1\r\npins D E F\nconnect E A\nconnect B D F")
  expect map.continuity_limit == 0.5 and map.isolation_limit == 1_000_000
  expect map.pins.map(pin => "{pin.name}{pin.net}").join(" ") == "A0 B1 C2 D1 E0 F1"
}

test "the order of connections doesn't matter" {
  expect parse("{limits}pins A B C D\nconnect A B\nconnect C D")
    == parse("{limits}pins A B C D\nconnect D C\nconnect B A")
}

test "a mistake is refused, with its line" {
  expect problem("{limits}pins A B A") == "line 3: pin A is listed twice"
  expect problem("{limits}pins A B\nconnect A C") == "line 4: pin C isn't on an earlier pins line"
  expect problem("{limits}pins A B C\nconnect A B\nconnect B C")
    .starts_with("line 5: pin B is already connected")
  expect problem("{limits}pins A B\nconnect A A").starts_with("line 4: pin A is already connected")
  expect problem("{limits}pins A B\nconnect A").starts_with("line 4: expected")
  expect problem("{limits}pins A\u{1B} B") == "line 3: a pin's name has a control character"
  expect problem("{limits}isolation 5") == "line 3: that limit is already set"
  expect problem("continuity -1") == "line 1: -1 isn't a resistance in ohms"
}

test "a map needs both limits and a pair to test" {
  expect problem("") == "there's no continuity limit"
  expect problem("continuity 1\npins A B") == "there's no isolation limit"
  expect problem("{limits}pins A") == "a map needs at least two pins"
  expect problem("continuity 1e6\nisolation 0.5\npins A B")
    == "the continuity limit is above the isolation limit"
}

test "a damaged map is read or refused, and never panics" (position: u16, new_byte: u8) {
  var text = copy "{limits}pins A B C\nconnect A C # wire\n".bytes
  text[Int(position) % text.size] = new_byte
  _ = problem(text.utf8_lossy())
}

type Wire = Int where 0 <= it < 6
type Rank = Int where 0 <= it < 4

// `rank` orders a pin on its `connect` line. A pin with no wire, or alone on one, is spare.
data DrawnPin { wire: Wire?, rank: Rank, starts_line: Bool }
type DrawnPins = List<DrawnPin> where it.size >= 2

table LineEnd | text: Str {
  unix        | "\n"
  windows     | "\r\n"
  comment     | "\t# connect P1 P2\n\n"
}

test "two pins should connect exactly when a connect line names both" (
  pins: DrawnPins,
  a_limit: Ohms,
  other_limit: Ohms,
  end: LineEnd,
) {
  var names = List<Text>()
  for at in 0..pins.size { names.push("P{pins.size - at}") }
  (continuity, isolation) = (min(a_limit, other_limit), max(a_limit, other_limit))

  var text = "isolation {isolation}", is_on_pins_line = false
  var listed = List<(DrawnPin, Text)>()
  for at, pin in pins {
    if pin.starts_line or not is_on_pins_line { text.add("{end.text}pins") }
    text.add(" {names[at]}")
    is_on_pins_line = true
    listed.push((pin, names[at]))

    // A wire's line comes as soon as its last pin is listed, so more pins may follow it.
    if pin.wire is none or pins[at + 1..].any(later => later.wire == pin.wire) { continue }
    wired = listed.filter(each => each.0.wire == pin.wire).sorted_by(each => each.0.rank)
    if wired.size < 2 { continue }
    text.add("{end.text}connect {wired.map(each => Text(each.1)).join(" ")}")
    is_on_pins_line = false
  }

  map = parse("{text}{end.text}continuity {continuity}")
  expect map.continuity_limit == continuity and map.isolation_limit == isolation
  expect map.pins.map(pin => Text(pin.name)) == names
  for second in 1..pins.size {
    for first in 0..second {
      is_wired = pins[first].wire is not none and pins[first].wire == pins[second].wire
      expect map.should_connect(Pair { first, second }) == is_wired
    }
  }
}

table Word   | text: Str {
  plain      | "C"
  hash_last  | "RST#"
  hash_first | "#1"
  two_hashes | "##"
  lone_hash  | "#"
}

test "each word before a lone # is a pin that's listed or connected, or the map is refused for it" (
  drawn: Set<Word>,
  is_connect_line: Bool,
) {
  words = drawn.keys().map(word => Text(word.text))
  names = words[..words.find("#") else words.size]
  text = if is_connect_line {
    "{limits}pins A B C RST#\nconnect A B {words.join(" ")}"
  } else {
    "{limits}\npins A B {words.join(" ")}"
  }

  if names.first_where(name => name.starts_with("#")) is some(name) {
    expect problem(text).starts_with("line 4: {name} ")
    return
  }

  pins = parse(text).pins.filter(pin => not is_connect_line or pin.net == 0)
  expect pins.map(pin => Text(pin.name)).sorted() == (copy names + ["A", "B"]).sorted()
}

// All that an editor may show as the end of a line, besides a newline.
table Break           | text: Str  | written: Str {
  vertical_tab        | "\u{B}"    | "U+000B"
  form_feed           | "\u{C}"    | "U+000C"
  carriage_return     | "\r"       | "U+000D"
  next_line           | "\u{85}"   | "U+0085"
  line_separator      | "\u{2028}" | "U+2028"
  paragraph_separator | "\u{2029}" | "U+2029"
}

type Piece = pins | comment | space | wide_space | newline | other_break(Break)

test "a map is refused exactly for a break inside a line, or else means what an editor shows" (
  pieces: List<Piece>,
) {
  var text = "{limits}pins A B\n", as_shown = copy text
  var line_number = 4, has_text = false, after_text: Break? = none, refusal: Text? = none
  for at, piece in pieces {
    part: Text = match piece {
      :pins => "pins P{at} "
      :comment => "# J{at} "
      :space => " "
      :wide_space => "\u{3000}"
      :newline => "\n"
      :other_break(which) => which.text
    }

    text.add(part)
    as_shown.add(if piece is :other_break(_) { "\n" } else { part })
    match piece {
      :pins | :comment => {
        if refusal is none and after_text is some(which) {
          refusal = "line {line_number}: {which.written} "
        }

        has_text = true
      }
      :newline => {
        line_number += 1
        has_text = false
        after_text = none
      }
      :other_break(which) => if has_text and after_text is none { after_text = which }
      :space | :wide_space => {}
    }
  }

  if refusal is some(start) {
    expect problem(text).starts_with(start)
  } else if problem(text) == "none" {
    // A wide space is refused if it's shown first on a line.
    expect problem(as_shown) != "none" or parse(text) == parse(as_shown)
  } else {
    expect not problem(text).contains("U+")
  }
}

test "any break is refused inside a line, and accepted at the end of a comment" {
  (which, gap) = (each(Break.all), each("", " ", "\t\u{A0}"))
  before = each("pins C", "pins C # J1", "#", "connect A B", "nonsense")
  expect problem("{limits}pins A B\r\n{before}{gap}{which.text}{gap}{each("pins D", "#")}")
    .starts_with("line 4: {which.written} ")
  expect parse("{limits}pins A B # J1{gap}{which.text}{gap}\npins C").pins.size == 3
}

test "a byte-order mark isn't text that a break could follow" {
  expect parse("\u{FEFF}\u{C}{limits}pins A B").pins.size == 2
}
