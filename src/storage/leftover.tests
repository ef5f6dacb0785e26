import system { FakeDisk }
import rules/connector_map { Pair }
import rules/exact_ohms { ExactOhms }
import rules/run { Opening }
import rules/three_pins { ab, ac, bc, map }
import ./harm { harm }
import ./lookup
import ./open_run { measure_and_crash }
import ./stored { DamagedRun }

with Fs, Disk, FileInfo, FileControl = FakeDisk.new()

// Each test puts a record beside the log of H1's first run.
const log_folder: Path = "j/open/H1.1"
const record_file: Path = "j/finished/H1/1"

type LogState = whole | damaged | missing_a_file

// Returns the run whose log is left behind.
fn leave_log(pairs: [Pair], state: LogState = :whole) -> Run {
  run = measure_and_crash(open_run.start("j", "H1", map), pairs)
  match state {
    :whole => {}
    :damaged => harm("{log_folder}/log.0", :flip_and_cut, 50)
    :missing_a_file => harm("{log_folder}/log.1", :lose)
  }

  run
}

// Whether the serial's next run could be started, and if so, what became of the log.
type Outcome = refused | log_kept | log_removed

// Tries to start H1's second run. The record mustn't change, and nor may a log that isn't removed.
fn start_next_run() -> Outcome {
  (log, saved) = (io.read("{log_folder}/log.0"), io.read(record_file))
  next = some(open_run.start("j", "H1", map).void("pulled")) catch error.Error { .. } { none }
  expect io.read(record_file) == saved
  if next is some(run) {
    expect run.id.number == 2
    if not io.exists(log_folder) { return :log_removed }
  }

  expect io.read("{log_folder}/log.0") == log
  if next is none { :refused } else { :log_kept }
}

type RecordState = own | damaged | of_another_run

test "a log beside a record is cleared away only if both are sound and of the same run" {
  (record_state, log_state) = (each(RecordState.all), each(LogState.all))
  run = leave_log([ab], log_state)
  var finished = if record_state is :of_another_run {
    Run(Opening { ..run.opening(), at: run.opened + 1ms })
  } else {
    copy run
  }

  finished.void("pulled", run.opened + 1s)
  io.save(record_file, record.encode(finished))
  if record_state is :damaged { harm(record_file, :cut, 150) }
  is_leftover = record_state is :own and log_state is :whole
  expect start_next_run() == if is_leftover { :log_removed } else { :refused }
}

// What a record has in place of one of the log's measurements.
type Counterpart = same | missing | other_reading | other_time
type Tally = exact | lost | behind | ahead

test "a leftover log is cleared away only if its record has each of its measurements" (
  counterparts: [Counterpart; 3],
  is_logged: [Bool; 3],
  is_reversed: Bool,
  tally: Tally,
) {
  pairs = [ab, ac, bc]
  var logged_pairs = List<Pair>()
  for at, pair in pairs {
    if is_logged[at] { logged_pairs.push(pair) }
  }

  run = leave_log(logged_pairs)

  var recorded = List<Measurement>(), has_all = true
  for at, pair in pairs {
    logged = run.measurements.get(pair) else Measurement { pair, reading: :open, at: run.opened }
    if is_logged[at] and counterparts[at] is not :same { has_all = false }
    match counterparts[at] {
      :same => recorded.push(logged)
      :missing => {}
      :other_reading => recorded.push(Measurement { ..logged, reading: :ohms(ExactOhms(2e9)) })
      :other_time => recorded.push(Measurement { ..logged, at: logged.at + 1ms })
    }
  }

  if is_reversed { recorded.reverse() }
  var finished = Run(run.opening())
  for measurement in recorded { finished.measure(measurement) }
  if finished.next is none {
    finished.seal(run.opened)
  } else {
    finished.void("pulled", run.opened)
  }

  io.save(record_file, record.encode(finished))

  // A log whose tally is ahead of it is damaged, and is always kept.
  match tally {
    :exact => {}
    :lost => io.remove("{log_folder}/confirmed")
    :behind => io.save("{log_folder}/confirmed", List.filled(logged_pairs.size, u8(0)))
    :ahead => io.save("{log_folder}/confirmed", List.filled(logged_pairs.size + 2, u8(0)))
  }

  if has_all {
    expect lookup.load("j", run.id) == :whole(finished)
  } else {
    expect lookup.load("j", run.id) fails error.Error { .. }
    expect lookup.load_summary("j", run.id) fails error.Error { .. }
  }

  expect start_next_run() == if has_all and tally is not :ahead { :log_removed } else { :refused }
}

test "a damaged run's log is kept in any state, and blocks its serial only if it's another run's" {
  (opened_later_by, log_state) = (each<Duration?>(none, 0ms, 1ms), each(LogState.all))
  run = leave_log([ab], log_state)
  opened = opened_later_by.map(gap => run.opened + gap)
  voided = DamagedRun { id: run.id, opened, reason: "lost", voided: run.opened + 1s }
  io.save(record_file, record.encode_damaged(voided))
  if opened_later_by == 1ms and log_state is :whole {
    expect start_next_run() == :refused
    expect lookup.load("j", run.id) fails error.Error { .. }
  } else {
    expect start_next_run() == :log_kept and lookup.load("j", run.id) == :damaged(voided)
  }
}
