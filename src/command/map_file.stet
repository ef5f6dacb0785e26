// Reads a connector map from the text that staff write. README.md has the format.
pub module

import rules/connector_map { ConnectorMap, Ohms, Pin, parse_ohms }

pub data InvalidMap { message: Text }

// A map as far as it has been read. A pin's net is none until a `connect` line names it.
type Draft { continuity: Ohms? = none, isolation: Ohms? = none, nets: Map<Text, Int?> = Map() }

pub fn parse(text: Str) -> ConnectorMap fails InvalidMap {
  var draft = Draft {}
  for index, line in text.trim_prefix("\u{FEFF}").lines() {
    words = line.words().list()
    comment_at = words.find_where(word => word.starts_with("#")) else words.size
    draft.add_line(words[..comment_at]) catch e {
      fail InvalidMap { message: "line {index + 1}: {e.message}" }
    }
  }

  draft.finish()
}

fn invalid(message: Str) -> InvalidMap { InvalidMap { message } }

fn Draft.add_line(edit self, words: [Str]) {
  match words {
    [] => {}
    ["continuity", limit] => set_limit(edit @continuity, limit)
    ["isolation", limit] => set_limit(edit @isolation, limit)
    ["pins", _, ..] => for name in words[1..] { @add_pin(name) }
    ["connect", _, _, ..] => @connect(words[1..])
    else =>
      fail invalid("expected continuity OHMS, isolation OHMS, pins PIN... or connect PIN PIN...")
  }
}

fn set_limit(edit limit: Ohms?, text: Str) {
  if limit is not none { fail invalid("that limit is already set") }
  ohms = parse_ohms(text) else fail invalid("{text} isn't a resistance in ohms")
  limit = ohms
}

fn Draft.add_pin(edit self, name: Str) {
  if name.char_list().any(c => c.is_unsafe_to_print()) {
    fail invalid("a pin's name has a control character")
  }

  if @nets.has(name) { fail invalid("pin {name} is listed twice") }
  @nets[name] = none
}

// A net is numbered by the position of its earliest pin, so that two files which describe the same
// harness give equal maps.
fn Draft.connect(edit self, names: [Str]) {
  net = @nets.keys().find_where(pin => names.has(pin))
  for name in names {
    edit pin_net = @nets.get(name) else fail invalid("pin {name} isn't on an earlier pins line")
    if pin_net is not none {
      fail invalid("pin {name} is already connected: put all the pins of a splice on one line")
    }

    pin_net = net
  }
}

fn Draft.finish(self) -> ConnectorMap {
  continuity_limit = @continuity else fail invalid("there's no continuity limit")
  isolation_limit = @isolation else fail invalid("there's no isolation limit")
  if continuity_limit > isolation_limit {
    fail invalid("the continuity limit is above the isolation limit")
  }

  var pins = List<Pin>()
  for name, net in @nets { pins.push(Pin { name, net: net else pins.size }) }
  if pins.size < 2 { fail invalid("a map needs at least two pins") }
  ConnectorMap { continuity_limit, isolation_limit, pins }
}
