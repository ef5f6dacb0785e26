import system { FakeDisk }
import rules/exact_ohms { ExactOhms }
import rules/three_pins { ab, ac, bc, map }
import server/wal
import ./harm { Harm, harm }
import ./lookup
import ./stored { DamagedRun, StoredRun }

with Fs, Disk, FileInfo, FileControl = FakeDisk.new()

// Measures the pairs as open circuits, and stops as a killed process would.
fn measure_and_crash(take open: OpenRun, pairs: [Pair]) -> Run {
  for pair in pairs {
    _ = open.measure(pair, :open) catch _ { panic("it wasn't measured") }
  }

  wal.ended(open.files.log.entries)
  open.leave_for_recovery()
}

test "an interrupted run replays after a power loss" {
  before = measure_and_crash(start("j", "H1", map), [ab, bc])
  Disk.restart(each(0..4))
  after = measure_and_crash(resume("j", "H1"), [])
  expect after == before and after.next == ac
}

test "a sealed run moves from its log to its record, and the serial gets a new run" {
  _ = measure_and_crash(start("j", "H1", map), [ab, ac, bc])
  sealed = resume("j", "H1").seal()
  expect sealed.state is :sealed(:failed, _)
  expect record.decode(io.read("j/finished/H1/1")) == :whole(sealed)
  expect io.list_names("j/open").is_empty()
  expect start("j", "H1", map).void("pulled").id.number == 2
}

test "whatever one of its files loses, an open run comes back whole or is reported as damaged" {
  set_time_limit(120s)
  var run = measure_and_crash(start("j", "H1", map), each([], [ab]))
  if each(false, true) { run = measure_and_crash(resume("j", "H1"), [bc]) }
  folder = layout.log_folder("j", run.id)
  files = io.list_names(folder).map(name => (Text(name), io.read("{folder}/{name}")))
  how = each(Harm.cut, :zero_rest, :flip_and_cut, :lose)
  for (damaged_name, intact) in files {
    // A log is padded with zeros.
    end = (intact.find_last_where(byte => byte != 0) else intact.size - 1) + 1
    for at in 0..if how is :lose { 1 } else { end } {
      io.remove_tree(folder)
      io.make_folders(folder)
      for (name, contents) in files { io.save("{folder}/{name}", contents) }
      harm("{folder}/{damaged_name}", how, at)

      loaded = lookup.load("j", run.id) catch DamagedLog(_) { StoredRun.whole(run) }
      expect loaded == :whole(run)
      resumed = resume("j", "H1") catch DamagedLog(_) { continue }
      expect measure_and_crash(resumed, []) == run
    }
  }
}

test "a log from the first version has no tally, and gets one with its next measurement" {
  before = measure_and_crash(start("j", "H1", map), [ab])
  io.remove("j/open/H1.1/confirmed")
  expect lookup.load("j", before.id) == :whole(before)
  _ = measure_and_crash(resume("j", "H1"), [ac])
  expect io.read("j/open/H1.1/confirmed").size == 3
}

type RecordState = own | damaged | of_another_run
type LogState = whole | damaged | missing_a_file

test "a log beside a record is cleared away only if both are sound and of the same run" {
  (record_state, log_state) = (each(RecordState.all), each(LogState.all))
  run = measure_and_crash(start("j", "H1", map), [ab])
  folder = layout.log_folder("j", run.id)
  record_path = layout.record_file("j", run.id)

  var finished = if record_state is :of_another_run {
    Run(Opening { ..run.opening(), at: run.opened + 1ms })
  } else {
    copy run
  }

  finished.void("pulled", run.opened + 1s)
  io.save(record_path, record.encode(finished))
  if record_state is :damaged { harm(record_path, :cut, 150) }
  match log_state {
    :whole => {}
    :damaged => harm("{folder}/log.0", :flip_and_cut, 50)
    :missing_a_file => io.remove("{folder}/log.1")
  }

  log = io.read("{folder}/log.0")
  next = start("j", "H1", map).void("pulled").id.number catch error.Error { .. } | DamagedLog(_) {
    0
  }

  if record_state is :own and log_state is :whole {
    expect next == 2 and not io.exists(folder)
  } else {
    expect io.exists(folder) and io.read("{folder}/log.0") == log and next == 0
  }
}

// What a record has in place of one of the log's measurements.
type Counterpart = same | missing | other_reading | other_time
type Tally = exact | lost | behind | ahead

test "a leftover log is cleared away only if its record has each of its measurements" (
  counterparts: [Counterpart; 3],
  is_logged: [Bool; 3],
  is_reversed: Bool,
  tally: Tally,
) {
  pairs = [ab, ac, bc]
  var logged_pairs = List<Pair>()
  for at, pair in pairs {
    if is_logged[at] { logged_pairs.push(pair) }
  }

  run = measure_and_crash(start("j", "H1", map), logged_pairs)

  var recorded = List<Measurement>(), has_all = true
  for at, pair in pairs {
    logged = run.measurements.get(pair) else Measurement { pair, reading: :open, at: run.opened }
    if is_logged[at] and counterparts[at] is not :same { has_all = false }
    match counterparts[at] {
      :same => recorded.push(logged)
      :missing => {}
      :other_reading => recorded.push(Measurement { ..logged, reading: :ohms(ExactOhms(2e9)) })
      :other_time => recorded.push(Measurement { ..logged, at: logged.at + 1ms })
    }
  }

  if is_reversed { recorded.reverse() }
  var finished = Run(run.opening())
  for measurement in recorded { finished.measure(measurement) }
  if finished.next is none {
    finished.seal(run.opened)
  } else {
    finished.void("pulled", run.opened)
  }

  io.save(layout.record_file("j", run.id), record.encode(finished))

  // A log whose tally is ahead of it is damaged, and is always kept.
  folder = layout.log_folder("j", run.id)
  match tally {
    :exact => {}
    :lost => io.remove("{folder}/confirmed")
    :behind => io.save("{folder}/confirmed", List.filled(logged_pairs.size, u8(0)))
    :ahead => io.save("{folder}/confirmed", List.filled(logged_pairs.size + 2, u8(0)))
  }

  if has_all {
    expect lookup.load("j", run.id) == :whole(finished)
  } else {
    expect lookup.load("j", run.id) fails error.Error { .. }
    expect lookup.load_summary("j", run.id) fails error.Error { .. }
  }

  log = io.read("{folder}/log.0")
  next = start("j", "H1", map).void("pulled").id.number catch error.Error { .. } { 0 }
  if has_all and tally is not :ahead {
    expect next == 2 and not io.exists(folder)
  } else {
    expect next == 0 and io.read("{folder}/log.0") == log
  }

  expect io.read(layout.record_file("j", run.id)) == record.encode(finished)
}

test "a damaged run's log is kept in any state, and blocks its serial only if it's another run's" {
  (opened_later_by, log_state) = (each<Duration?>(none, 0ms, 1ms), each(LogState.all))
  run = measure_and_crash(start("j", "H1", map), [ab])
  folder = layout.log_folder("j", run.id)
  opened = opened_later_by.map(gap => run.opened + gap)
  voided = DamagedRun { id: run.id, opened, reason: "lost", voided: run.opened + 1s }
  io.save(layout.record_file("j", run.id), record.encode_damaged(voided))
  match log_state {
    :whole => {}
    :damaged => harm("{folder}/log.0", :flip_and_cut, 50)
    :missing_a_file => io.remove("{folder}/log.1")
  }

  log = io.read("{folder}/log.0")
  next = start("j", "H1", map).void("pulled").id.number catch error.Error { .. } { 0 }
  if opened_later_by == 1ms and log_state is :whole {
    expect next == 0
    expect lookup.load("j", run.id) fails error.Error { .. }
  } else {
    expect next == 2 and lookup.load("j", run.id) == :damaged(voided)
  }

  expect io.read("{folder}/log.0") == log
}

// Whether `void` would take H1's run for a damaged one.
fn is_blocked() -> Bool {
  match take reopen("j", "H1") {
    :sound(open) => {
      _ = measure_and_crash(open, [])
      false
    }
    :blocked(_) => true
  }
}

test "whichever call on the disk fails, a sound log isn't taken for a damaged one" {
  _ = measure_and_crash(start("j", "H1", map), [ab])
  Fs.failing_calls = [each(0..200)]  // It makes about 100.
  expect not (is_blocked() catch _ { false })
}

test "a log that's busy isn't taken for a damaged one" {
  run = measure_and_crash(start("j", "H1", map), [ab])
  _holder = run_log.open(layout.log_folder("j", run.id), run.id)
  expect is_blocked() fails error.Error { cause: :busy, .. }
}
