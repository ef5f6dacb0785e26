// Sorts a run's failed pairs into faults, each of which is one thing to repair.
pub module

import graph { UnionFind }
import ./connector_map { ConnectorMap, Pair }
import ./exact_ohms { ExactOhms, excess }
import ./run { Measurement, Run, is_good }

pub type Kind = miswire | short | open | high | leak

// Pins, by their positions in the map, and in that order.
pub type Pins = List<Size>

// The nets are in order of their first pins, and the failures in map order.
pub data Fault { kind: Kind, nets: List<Pins>, failures: List<Measurement> }

// Returns the faults in map order of their first failed pairs.
pub fn faults_of(run: Run) -> List<Fault> {
  // Every failed pair belongs to a fault.
  claim every pair, taken in run.measurements {
    is_good(run.map, pair, taken.reading) or any fault in result { fault.failures.has(taken) }
  }

  // No other pair belongs to any.
  claim every fault in result {
    every failure in fault.failures {
      run.measurements.get(failure.pair) == failure
        and not is_good(run.map, failure.pair, failure.reading)
    }
  }

  // No pair belongs to two.
  claim every later in 0..result.size {
    every earlier in 0..later {
      every a in result[earlier].failures {
        every b in result[later].failures { a.pair != b.pair }
      }
    }
  }

  claim every fault in result { not fault.failures.is_empty() }
  claim if run.state is :sealed(verdict, _) { result.is_empty() == (verdict == :pass) }

  claim every fault in result {
    every failure in fault.failures { not misleads(run.map, fault.kind, failure) }
  }

  failures = failures_in_map_order(run)
  Wiring(run.map, failures).group(run.map, failures)
}

// The harm that must never happen: a repair goes to the wrong place, because a bad wire is blamed
// on its neighbors or the reverse, or because a dead short or a cut wire is named as something
// mild.
spec fn misleads(map: ConnectorMap, kind: Kind, failure: Measurement) -> Bool {
  if failure.pair.second >= map.pins.size { return true }
  is_wire = map.pins[failure.pair.first].net == map.pins[failure.pair.second].net
  match kind {
    :miswire => false
    :short => is_wire
    :open => not is_wire
    :leak => is_wire or (failure.reading is :ohms(ohms) and excess(ohms, map.continuity_limit) < 0)
    :high =>
      not (is_wire and failure.reading is :ohms(ohms) and excess(ohms, map.isolation_limit) <= 0)
  }
}

fn failures_in_map_order(run: Run) -> List<Measurement> {
  claim every pair, taken in run.measurements {
    is_good(run.map, pair, taken.reading) or result.has(taken)
  }

  claim every failure in result {
    run.measurements.get(failure.pair) == failure
      and not is_good(run.map, failure.pair, failure.reading)
  }

  run.failures().sorted_by(failure => (failure.pair.first, failure.pair.second))
}

// Returns the fault's pins in the groups that their joined pairs link, without those that have no
// reading to another of them. A short or a leak has none to show.
pub fn Fault.found(self, run: Run) -> List<Pins>? {
  if @kind is :short | :leak { return none }
  pins = @nets.flat_map(net => net).sorted()
  var linked = UnionFind.new(), measured = Set<Size>()
  for at, first in pins {
    for second in pins[at + 1..] {
      measurement = run.measurements.get(Pair { first, second }) else continue
      measured.extend([first, second])
      if joins(run.map, measurement) { _ = linked.union(first, second) }
    }
  }

  group_of = linked.labels(run.map.pins.size)
  pins.filter(pin => measured.has(pin)).group_by(pin => group_of[pin]).values()
}

pub data Worst { pair: Pair, ohms: ExactOhms }

// Returns the failed reading that's furthest from its limit, or the first of those that tie. A
// miswire or an open has none to show.
pub fn Fault.worst(self) -> Worst? {
  readings = @failures.filter_map(failure => {
    :ohms(ohms) = failure.reading else return none
    Worst { pair: failure.pair, ohms }
  })

  match @kind {
    :miswire | :open => none
    :high => try readings.max_by(reading => reading.ohms)
    :short | :leak => try readings.min_by(reading => reading.ohms)
  }
}

// What a run's failures show of its harness. A cluster is the nets that joined pins link, or a net
// that's joined to no other.
type Wiring {
  cluster_of: List<Size>,  // for each pin
  leak_of: List<Size>,     // for each pin
  broken_nets: Set<Int>,
  miswired_clusters: Set<Size>,
}

// Two failed pairs belong to one fault if they have the same cause. `place` is a cluster, a net or
// a leak, as the kind calls for.
data Cause { kind: Kind, place: Int }

fn Wiring.new(map: ConnectorMap, failures: [Measurement]) -> Wiring {
  claim every failure in failures {
    not misleads(map, result.cause(map, failure.pair).kind, failure)
  }

  // Joined pins of different nets are always a failure, so the passes would link nothing more.
  cluster_of = link_nets(map, failures.filter(failure => joins(map, failure)))
  between_clusters =
    failures.filter(failure => cluster_of[failure.pair.first] != cluster_of[failure.pair.second])
  breaks = failures.filter(failure => breaks_net(map, failure))
  broken_nets = Set.of(breaks.map(failure => map.pins[failure.pair.first].net))

  var miswired_clusters = Set<Size>()
  for cluster, nets in nets_of(map).group_by(net => cluster_of[net[0]]) {
    wires = nets.filter(net => net.size > 1)
    are_all_broken = wires.all(wire => broken_nets.has(map.pins[wire[0]].net))
    if nets.size > 1 and not wires.is_empty() and are_all_broken { miswired_clusters.add(cluster) }
  }

  Wiring { cluster_of, leak_of: link_nets(map, between_clusters), broken_nets, miswired_clusters }
}

// Makes one fault of the failures that have each cause.
fn Wiring.group(self, map: ConnectorMap, failures: [Measurement]) -> List<Fault> {
  claim every failure in failures {
    any fault in result { fault.failures.has(failure) }
  }

  claim every fault in result {
    every failure in fault.failures {
      if @cause(map, failure.pair) returns cause { fault.kind == cause.kind }
    }
  }

  claim every fault in result {
    not fault.failures.is_empty() and every failure in fault.failures { failures.has(failure) }
  }

  claim every later in 0..result.size {
    every earlier in 0..later {
      every a in result[earlier].failures {
        every b in result[later].failures { a.pair != b.pair }
      }
    }
  }

  groups = failures.group_by(failure => @cause(map, failure.pair)).entry_list()
  var faults = List<Fault>()
  for at, group in groups {
    invariant faults.size == at
    invariant every done in 0..at {
      faults[done].kind == groups[done].key.kind and faults[done].failures == groups[done].value
    }

    nets = nets_touched(map, group.value)
    faults.push(Fault { kind: group.key.kind, nets, failures: group.value })
  }

  faults
}

fn Wiring.cause(self, map: ConnectorMap, pair: Pair) -> Cause {
  cluster = @cluster_of[pair.first]
  if cluster != @cluster_of[pair.second] {
    return Cause { kind: :leak, place: @leak_of[pair.first] }
  }

  if @miswired_clusters.has(cluster) { return Cause { kind: :miswire, place: cluster } }
  if not map.should_connect(pair) { return Cause { kind: :short, place: cluster } }
  net = map.pins[pair.first].net
  Cause { kind: if @broken_nets.has(net) { :open } else { :high }, place: net }
}

fn joins(map: ConnectorMap, measurement: Measurement) -> Bool {
  measurement.reading is :ohms(ohms) and ohms.is_below(map.continuity_limit)
}

fn breaks_net(map: ConnectorMap, measurement: Measurement) -> Bool {
  map.should_connect(measurement.pair) and match measurement.reading {
    :open => true
    :ohms(ohms) => ohms.is_above(map.isolation_limit)
  }
}

// Returns a label for each pin. Two pins have the same one if they're of one net, or if these pairs
// link their nets, directly or through others.
fn link_nets(map: ConnectorMap, links: [Measurement]) -> List<Size> {
  claim result.size == map.pins.size
  claim every link in links {
    if map.has(link.pair) { result[link.pair.first] == result[link.pair.second] }
  }

  claim every a in 0..map.pins.size {
    every b in 0..map.pins.size {
      if map.pins[a].net == map.pins[b].net { result[a] == result[b] }
    }
  }

  var linked = UnionFind.new()
  for pin in 0..map.pins.size {
    invariant every done in 0..pin {
      linked.smallest_in_set(done) == linked.smallest_in_set(first_pin(map, map.pins[done].net))
    }

    _ = linked.union(first_pin(map, map.pins[pin].net), pin)
  }

  for at, link in links {
    invariant every pin in 0..map.pins.size {
      linked.smallest_in_set(pin) == linked.smallest_in_set(first_pin(map, map.pins[pin].net))
    }

    invariant every done in links[..at] {
      linked.smallest_in_set(done.pair.first) == linked.smallest_in_set(done.pair.second)
    }

    _ = linked.union(link.pair.first, link.pair.second)
  }

  linked.labels(map.pins.size)
}

fn first_pin(map: ConnectorMap, net: Int) -> Size {
  map.pins.find_where(pin => pin.net == net) else panic("a net has a pin")
}

fn nets_of(map: ConnectorMap) -> List<Pins> {
  pins: Pins = List.filled_by(map.pins.size, pin => pin)
  pins.group_by(pin => map.pins[pin].net).values()
}

fn nets_touched(map: ConnectorMap, failures: [Measurement]) -> List<Pins> {
  var touched = Set<Size>()
  for failure in failures { touched.extend([failure.pair.first, failure.pair.second]) }
  nets_of(map).filter(net => net.any(pin => touched.has(pin)))
}
