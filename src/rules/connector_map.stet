// The connector map: a harness's pins, which of them should connect, and the limits to test by.
pub module

pub type Resistance = Decimal(6)
pub type Ohms = Resistance where it >= 0

// Returns none unless the text is a resistance that can be kept exactly, since rounding could carry
// it across a limit.
pub fn parse_ohms(text: Str) -> Ohms? { Ohms.of(try Resistance.read(text)) }

// Pins that have the same net should all be connected to each other, and to nothing else.
pub data Pin { name: Text, net: Int }

pub data ConnectorMap { continuity_limit: Ohms, isolation_limit: Ohms, pins: List<Pin> }
  where pins.size >= 2

// Two pins, by their positions in the map. The earlier one is first, so a pair has one spelling.
pub data Pair { first: Size, second: Size } where first < second

// Map order takes the first pin with each later one, then the second with each later one, and so
// on.
pub spec fn comes_before(a: Pair, b: Pair) -> Bool {
  a.first < b.first or (a.first == b.first and a.second < b.second)
}

pub const first_pair: Pair = Pair { first: 0, second: 1 }

pub fn ConnectorMap.has(self, pair: Pair) -> Bool { pair.second < @pins.size }

// Returns the next pair in map order, or none after the last.
pub fn ConnectorMap.pair_after(self, pair: Pair) -> Pair? {
  require @has(pair)
  claim if result is some(next) { @has(next) and comes_before(pair, next) }

  // No pair is skipped.
  claim every other: Pair {
    if @has(other) and comes_before(pair, other) {
      result is some(next) and not comes_before(other, next)
    }
  }

  if pair.second + 1 < @pins.size { return Pair { ..pair, second: pair.second + 1 } }
  if pair.first + 2 < @pins.size {
    return Pair { first: pair.first + 1, second: pair.first + 2 }
  }

  none
}

pub fn ConnectorMap.pair_count(self) -> Int { @pins.size * (@pins.size - 1) / 2 }

pub fn ConnectorMap.should_connect(self, pair: Pair) -> Bool {
  require @has(pair)

  @pins[pair.first].net == @pins[pair.second].net
}

// Finds a pair by the names of its pins, in either order.
pub fn ConnectorMap.find_pair(self, a: Str, b: Str) -> Pair? {
  claim if result is some(pair) {
    @has(pair)
      and ((@pins[pair.first].name == a and @pins[pair.second].name == b)
        or (@pins[pair.first].name == b and @pins[pair.second].name == a))
  }

  // Any two different pins are found.
  claim (result is not none)
    == (a != b and @pins.any(pin => pin.name == a) and @pins.any(pin => pin.name == b))

  a_at = try @pins.find_where(pin => pin.name == a)
  b_at = try @pins.find_where(pin => pin.name == b)
  if a_at == b_at { return none }
  Pair { first: min(a_at, b_at), second: max(a_at, b_at) }
}

// The harm that must never happen: a run asks for a pair that the tester can't name, and so can
// never be sealed, or a reading is filed under another pair.
pub proof fn every_pair_can_be_named(map: ConnectorMap, pair: Pair) {
  require map.has(pair), has_distinct_names(map.pins)

  spec first = map.pins[pair.first].name
  spec second = map.pins[pair.second].name
  claim map.find_pair(first, second) == pair and map.find_pair(second, first) == pair
}

pub spec fn has_distinct_names(pins: [Pin]) -> Bool {
  every i in 0..pins.size {
    every j in 0..i { pins[i].name != pins[j].name }
  }
}

pub fn ConnectorMap.pair_name(self, pair: Pair) -> Text {
  require @has(pair)

  "{@pins[pair.first].name} {@pins[pair.second].name}"
}
