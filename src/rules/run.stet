// One test run of one harness: what it may record, where it resumes, and its verdict.
pub module

import ./connector_map { ConnectorMap, Pair, comes_before, first_pair }
import ./exact_ohms { ExactOhms, excess }

pub type Serial = Text where is_serial(it), "has to be one word, with no control characters"

pub fn is_serial(text: Str) -> Bool {
  not text.is_empty() and not text.char_list().any(c => c.is_space() or c.is_unsafe_to_print())
}

// A harness that's tested again gets a new run, with the next number.
pub type RunNumber = Int where it >= 1
pub data RunId { serial: Serial, number: RunNumber }

pub fn RunId.title(self) -> Text { "{@serial} run {@number}" }

// All that's settled when a run is opened.
pub data Opening { id: RunId, at: Moment, map: ConnectorMap }

// `open` is a resistance that's too high for the meter to read.
pub type Reading = ohms(ExactOhms) | open

pub data Measurement { pair: Pair, reading: Reading, at: Moment }

// Why a run is being voided. A State has plain text, since an old record's reason may be blank.
pub type Reason = Text where not it.is_blank(), "can't be blank"

pub type Verdict = pass | failed
pub type State = open | sealed(verdict: Verdict, at: Moment) | voided(reason: Text, at: Moment)

pub table Refusal  | message: Str {
  finished         | "the run has already ended"
  unknown_pair     | "that isn't a pair of the map"
  already_measured | "that pair is already measured"
  incomplete       | "some pairs aren't measured yet"
  complete         | "every pair is measured"
}

pub type Run {
  pub readonly id: RunId,
  pub readonly opened: Moment,
  pub readonly map: ConnectorMap,
  pub readonly measurements: Map<Pair, Measurement> = Map(),  // in the order they were taken
  pub readonly next: Pair? = first_pair,                      // the first untested pair
  pub readonly state: State = :open,
}
  claim every pair, measurement in @measurements { @map.has(pair) and measurement.pair == pair }

  // A run resumes at the first pair, in map order, that has no measurement.
  claim if @next is some(next) { @map.has(next) and not @measurements.has(next) }
  claim is_measured_up_to(@map, @measurements, @next)

  // A sealed run has every pair measured, and the verdict that the measurements call for.
  claim if @state is :sealed(verdict, _) {
    @next is none and (verdict == :pass) == deserves_pass(@map, @measurements)
  }

  // Nobody can hide a finished test's verdict by voiding it.
  claim if @state is :voided(_, _) { @next is not none }

  // A run that has ended never changes.
  claim every method {
    if old @state is not :open { identical(self, old self) }
  }

  // No measurement is ever replaced or dropped, and how the run was opened stays the same.
  claim every method {
    @map == old @map
      and @id == old @id
      and @opened == old @opened
      and every pair, measurement in old @measurements { @measurements.get(pair) == measurement }
  }

// Whether every pair before `end` is measured, or every pair at all if `end` is none.
spec fn is_measured_up_to(
  map: ConnectorMap,
  measurements: Map<Pair, Measurement>,
  end: Pair?,
) -> Bool {
  every pair: Pair {
    if pair.second < map.pins.size and not measurements.has(pair) {
      end is some(first_untested) and not comes_before(pair, first_untested)
    }
  }
}

spec fn deserves_pass(map: ConnectorMap, measurements: Map<Pair, Measurement>) -> Bool {
  every pair, measurement in measurements { is_good(map, pair, measurement.reading) }
}

// The rule for one pair, in SPEC.md's words. It shares no code with `is_within_limit`.
pub spec fn is_good(map: ConnectorMap, pair: Pair, reading: Reading) -> Bool {
  pair.second < map.pins.size
    and if map.pins[pair.first].net == map.pins[pair.second].net {
      reading is :ohms(ohms) and excess(ohms, map.continuity_limit) < 0
    } else {
      if reading is :ohms(ohms) { excess(ohms, map.isolation_limit) > 0 }
    }
}

// A reading that's exactly at its limit is neither below nor above it, so it fails.
pub fn is_within_limit(map: ConnectorMap, measurement: Measurement) -> Bool {
  require map.has(measurement.pair)
  claim result == is_good(map, measurement.pair, measurement.reading)

  should_connect = map.should_connect(measurement.pair)
  match measurement.reading {
    :open => not should_connect
    :ohms(ohms) if should_connect => ohms.is_below(map.continuity_limit)
    :ohms(ohms) => ohms.is_above(map.isolation_limit)
  }
}

pub fn Run.new(opening: Opening) -> Run {
  claim result.opening() == opening and result.measurements.is_empty() and result.state is :open

  Run { id: opening.id, opened: opening.at, map: opening.map }
}

pub fn Run.opening(self) -> Opening { Opening { id: @id, at: @opened, map: @map } }

// Whether the two were opened alike and have the same measurements, in the same order.
pub spec fn has_same_contents(a: Run, b: Run) -> Bool {
  a.id == b.id
    and a.opened == b.opened
    and a.map == b.map
    and identical(a.measurements, b.measurements)
}

// Whether the run has each of these, with the same reading and time.
pub fn Run.has_all(self, measurements: [Measurement]) -> Bool {
  measurements.all(taken => @measurements.get(taken.pair) == taken)
}

// Says why this pair can't be measured, or returns none if it can.
pub fn Run.refusal(self, pair: Pair) -> Refusal? {
  if @state is not :open { return :finished }
  if not @map.has(pair) { return :unknown_pair }
  if @measurements.has(pair) { return :already_measured }
  none
}

// Pairs may be measured in any order.
pub fn Run.measure(edit self, measurement: Measurement) fails Refusal {
  spec pair = measurement.pair
  claim succeeds == (old @state is :open and @map.has(pair) and not (old @measurements).has(pair))
  claim if succeeds { @measurements.get(pair) == measurement and @state is :open }
  claim every other: Pair {
    other == pair or @measurements.get(other) == (old @measurements).get(other)
  }

  claim if succeeds {
    @measurements.values() == (old @measurements).values() + [measurement]
  }

  claim if fails { identical(self, old self) }

  if @refusal(measurement.pair) is some(refusal) { fail refusal }
  @measurements[measurement.pair] = measurement
  @next = first_untested(@map, @measurements, @next)
}

fn first_untested(map: ConnectorMap, measurements: Map<Pair, Measurement>, start: Pair?) -> Pair? {
  proved require if start is some(pair) { map.has(pair) }
  proved require is_measured_up_to(map, measurements, start)
  claim if result is some(pair) { map.has(pair) and not measurements.has(pair) }
  claim is_measured_up_to(map, measurements, result)

  var next = start
  while next is some(pair) and measurements.has(pair) {
    invariant if next is some(candidate) { map.has(candidate) }
    invariant is_measured_up_to(map, measurements, next)

    next = map.pair_after(pair)
  }

  next
}

// Returns the measurements that are outside their limits, in the order they were taken.
pub fn Run.failures(self) -> List<Measurement> {
  claim result.is_empty() == deserves_pass(@map, @measurements)
  claim result
    == @measurements.values().filter(taken => not is_good(@map, taken.pair, taken.reading))

  // No failed pair is left out.
  claim every pair, taken in @measurements {
    is_good(@map, pair, taken.reading) or result.has(taken)
  }

  @measurements.values().filter(measurement => not is_within_limit(@map, measurement))
}

pub fn Run.seal(edit self, at: Moment) fails Refusal {
  claim succeeds == (old @state is :open and old @next is none)
  claim if succeeds {
    @state is :sealed(_, sealed_at) and sealed_at == at
  } else {
    identical(self, old self)
  }

  claim identical(@measurements, old @measurements)

  if @state is not :open { fail Refusal.finished }
  if @next is not none { fail Refusal.incomplete }
  @state = :sealed(if @failures().is_empty() { :pass } else { :failed }, at)
}

pub fn Run.void(edit self, reason: Str, at: Moment) fails Refusal {
  claim succeeds == (old @state is :open and old @next is not none)
  claim if succeeds { @state == :voided(reason, at) } else { identical(self, old self) }
  claim identical(@measurements, old @measurements)

  if @state is not :open { fail Refusal.finished }
  if @next is none { fail Refusal.complete }
  @state = :voided(reason, at)
}

// The harm that must never happen: a harness passes although some two of its pins were never
// tested, or a wire is broken, or there's a dead short.
pub proof fn no_bad_harness_passes(run: Run, pair: Pair) {
  require run.state is :sealed(:pass, _), pair.second < run.map.pins.size

  spec is_wire = run.map.pins[pair.first].net == run.map.pins[pair.second].net
  claim run.measurements.has(pair)
  claim if is_wire { run.measurements[pair].reading is not :open }
  claim if not is_wire { run.measurements[pair].reading != :ohms(ExactOhms(0)) }
}
