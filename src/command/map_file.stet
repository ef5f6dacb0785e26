// Reads a connector map from the text that staff write. README.md has the format.
pub module

import rules/connector_map { ConnectorMap, Ohms, Pair, Pin, has_distinct_names, parse_ohms }
import ./characters { byte_order_mark, code_point, inner_break }

pub data InvalidMap { message: Text }

// A map as far as it has been read. A pin's net is none until a `connect` line names it.
type Draft { continuity: Ohms? = none, isolation: Ohms? = none, nets: Map<Text, Int?> = Map() }

pub fn parse(text: Str) -> ConnectorMap fails InvalidMap {
  // No word of a pins line is left out of the test, unless it follows a lone #.
  claim if succeeds {
    every line in without_byte_order_mark(text).lines() {
      has_every_pin(result, line.words().list())
    }
  }

  lines = text.trim_prefix(byte_order_mark).lines()
  for index, line in lines {
    if inner_break(line) is some(c) {
      fail invalid("line {index + 1}: {code_point(c)} may look like a new line, but isn't one")
    }
  }

  from_words(lines.map(line => words_before_comment(line)))
}

// It doesn't use the code's constant, so that a slip there can't change the claim too.
spec fn without_byte_order_mark(text: Str) -> Str { text.trim_prefix("\u{FEFF}") }

spec fn has_every_pin(map: ConnectorMap, words: [Str]) -> Bool {
  every at in 1..words.size {
    if words[0] == "pins" and not words[..at + 1].has("#") {
      map.pins.any(pin => pin.name == words[at])
    }
  }
}

// Where pins are named, a word such as #1 may be meant as one, so only a lone # begins a comment.
fn words_before_comment(line: Str) -> List<Str> {
  spec all = line.words().list()
  claim every at in 1..all.size {
    if all[0] == "pins" and not all[..at + 1].has("#") { lists(result, all[at]) }
  }

  var words = line.words().list()
  comment = if words is ["pins" | "connect", ..] {
    words.find("#")
  } else {
    words.find_where(word => word.starts_with("#"))
  }

  words.truncate(comment else words.size)
  words
}

// Whether this is a pins line that has the name.
spec fn lists(words: [Str], name: Str) -> Bool {
  words.size > 0 and words[0] == "pins" and words[1..].has(name)
}

// Whether this is a connect line that has both names.
spec fn connects(words: [Str], a: Str, b: Str) -> Bool {
  words.size > 0 and words[0] == "connect" and words[1..].has(a) and words[1..].has(b)
}

spec fn Draft.joins(self, a: Str, b: Str) -> Bool {
  @nets.get(a) is some(some(net)) and @nets.get(b) is some(some(other)) and net == other
}

// Each net has the position of one of its own pins as its number.
spec fn Draft.is_numbered(self) -> Bool {
  every _, pin_net in @nets {
    if pin_net is some(net) { 0 <= net < @nets.size and @nets.values()[net] == pin_net }
  }
}

// Each line is given as its words, without its comment.
fn from_words(lines: [List<Str>]) -> ConnectorMap fails InvalidMap {
  // Two pins should connect exactly when a connect line names both.
  claim if succeeds {
    every pair: Pair {
      if result.has(pair) {
        result.should_connect(pair) == any words in lines {
          connects(words, result.pins[pair.first].name, result.pins[pair.second].name)
        }
      }
    }
  }

  // The map has each pin of the pins lines once, and no others.
  claim if succeeds { has_distinct_names(result.pins) }
  claim if succeeds {
    every name: Text {
      result.pins.any(pin => pin.name == name) == any words in lines { lists(words, name) }
    }
  }

  var draft = Draft {}
  for index, words in lines {
    invariant every name: Text {
      draft.nets.has(name) == any earlier in lines[..index] { lists(earlier, name) }
    }

    invariant every a: Text {
      every b: Text {
        draft.joins(a, b) == any earlier in lines[..index] { connects(earlier, a, b) }
      }
    }

    draft.add_line(words) catch e { fail InvalidMap { message: "line {index + 1}: {e.message}" } }
  }

  draft.finish()
}

fn invalid(message: Str) -> InvalidMap { InvalidMap { message } }

fn Draft.add_line(edit self, words: [Str]) {
  proved require @is_numbered()
  claim if succeeds { @is_numbered() }
  claim if succeeds {
    every name: Text {
      @nets.has(name) == ((old @nets).has(name) or lists(words, name))
    }
  }

  claim if succeeds {
    every a: Text {
      every b: Text {
        @joins(a, b) == ((old self).joins(a, b) or connects(words, a, b))
      }
    }
  }

  if words.first_where(word => word.starts_with("#")) is some(word) {
    fail invalid("{word} can't be a pin's name: if it begins a comment, put a space after the #")
  }

  match words {
    [] => {}
    ["continuity", limit] => set_limit(edit @continuity, limit)
    ["isolation", limit] => set_limit(edit @isolation, limit)
    ["pins", _, ..] => for name in words[1..] { @add_pin(name) }
    ["connect", _, _, ..] => @connect(words[1..])
    else =>
      fail invalid("expected continuity OHMS, isolation OHMS, pins PIN... or connect PIN PIN...")
  }
}

fn set_limit(edit limit: Ohms?, text: Str) {
  if limit is not none { fail invalid("that limit is already set") }
  ohms = parse_ohms(text) else fail invalid("{text} isn't a resistance in ohms")
  limit = ohms
}

fn Draft.add_pin(edit self, name: Str) {
  if name.char_list().any(c => c.is_unsafe_to_print()) {
    fail invalid("a pin's name has a control character")
  }

  if @nets.has(name) { fail invalid("pin {name} is listed twice") }
  @nets[name] = none
}

// A net is numbered by the position of its earliest pin, so that two files which describe the same
// harness give equal maps.
fn Draft.connect(edit self, names: [Str]) {
  proved require @is_numbered()
  claim if succeeds { @is_numbered() and @nets.keys() == (old @nets).keys() }
  claim if succeeds {
    every a: Text {
      every b: Text {
        @joins(a, b) == ((old self).joins(a, b) or (names.has(a) and names.has(b)))
      }
    }
  }

  net = @nets.keys().find_where(pin => names.has(pin))
  for at, name in names {
    invariant @nets.keys() == (old @nets).keys()
    invariant every pin: Text {
      if names[..at].has(pin) {
        (old @nets).get(pin) is some(none)
          and @nets.get(pin) is some(found)
          and found == net
          and net is not none
      } else {
        @nets.get(pin) == (old @nets).get(pin)
      }
    }

    edit pin_net = @nets.get(name) else fail invalid("pin {name} isn't on an earlier pins line")
    if pin_net is not none {
      fail invalid("pin {name} is already connected: put all the pins of a splice on one line")
    }

    pin_net = net
  }
}

fn Draft.finish(self) -> ConnectorMap {
  proved require @is_numbered()
  claim if succeeds { has_distinct_names(result.pins) }
  claim if succeeds {
    every name: Text { result.pins.any(pin => pin.name == name) == @nets.has(name) }
  }

  claim if succeeds {
    every pair: Pair {
      if result.has(pair) {
        result.should_connect(pair)
          == @joins(result.pins[pair.first].name, result.pins[pair.second].name)
      }
    }
  }

  continuity_limit = @continuity else fail invalid("there's no continuity limit")
  isolation_limit = @isolation else fail invalid("there's no isolation limit")
  if continuity_limit > isolation_limit {
    fail invalid("the continuity limit is above the isolation limit")
  }

  var pins = List<Pin>()
  for name, net in @nets {
    invariant every at in 0..pins.size {
      pins[at].name == @nets.keys()[at] and pins[at].net == (@nets.values()[at] else at)
    }

    pins.push(Pin { name, net: net else pins.size })
  }

  if pins.size < 2 { fail invalid("a map needs at least two pins") }
  ConnectorMap { continuity_limit, isolation_limit, pins }
}
