import system { FakeDisk }
import rules/three_pins { ab, ac, bc, map }
import server/wal
import ./harm { Harm, harm }
import ./lookup
import ./stored { StoredRun }

with Fs, Disk, FileInfo, FileControl = FakeDisk.new()

// Measures the pairs as open circuits, and stops as a killed process would.
pub fn measure_and_crash(take open: OpenRun, pairs: [Pair]) -> Run {
  for pair in pairs {
    _ = open.measure(pair, :open) catch _ { panic("it wasn't measured") }
  }

  wal.ended(open.files.log.entries)
  open.leave_for_recovery()
}

test "an interrupted run replays after a power loss" {
  before = measure_and_crash(start("j", "H1", map), [ab, bc])
  Disk.restart(each(0..4))
  after = measure_and_crash(resume("j", "H1"), [])
  expect after == before and after.next == ac
}

test "a sealed run moves from its log to its record, and the serial gets a new run" {
  _ = measure_and_crash(start("j", "H1", map), [ab, ac, bc])
  sealed = resume("j", "H1").seal()
  expect sealed.state is :sealed(:failed, _)
  expect record.decode(io.read("j/finished/H1/1")) == :whole(sealed)
  expect io.list_names("j/open").is_empty()
  expect start("j", "H1", map).void("pulled").id.number == 2
}

test "whatever one of its files loses, an open run comes back whole or is reported as damaged" {
  set_time_limit(120s)
  var run = measure_and_crash(start("j", "H1", map), each([], [ab]))
  if each(false, true) { run = measure_and_crash(resume("j", "H1"), [bc]) }
  folder = layout.log_folder("j", run.id)
  files = io.list_names(folder).map(name => (Text(name), io.read("{folder}/{name}")))
  how = each(Harm.cut, :zero_rest, :flip_and_cut, :lose)
  for (damaged_name, intact) in files {
    // A log is padded with zeros.
    end = (intact.find_last_where(byte => byte != 0) else intact.size - 1) + 1
    for at in 0..if how is :lose { 1 } else { end } {
      io.remove_tree(folder)
      io.make_folders(folder)
      for (name, contents) in files { io.save("{folder}/{name}", contents) }
      harm("{folder}/{damaged_name}", how, at)

      loaded = lookup.load("j", run.id) catch DamagedLog(_) { StoredRun.whole(run) }
      expect loaded == :whole(run)
      resumed = resume("j", "H1") catch DamagedLog(_) { continue }
      expect measure_and_crash(resumed, []) == run
    }
  }
}

test "a log from the first version has no tally, and gets one with its next measurement" {
  before = measure_and_crash(start("j", "H1", map), [ab])
  io.remove("j/open/H1.1/confirmed")
  expect lookup.load("j", before.id) == :whole(before)
  _ = measure_and_crash(resume("j", "H1"), [ac])
  expect io.read("j/open/H1.1/confirmed").size == 3
}

// Whether `void` would take H1's run for a damaged one.
fn is_blocked() -> Bool {
  match take reopen("j", "H1") {
    :sound(open) => {
      _ = measure_and_crash(open, [])
      false
    }
    :blocked(_) => true
  }
}

test "whichever call on the disk fails, a sound log isn't taken for a damaged one" {
  _ = measure_and_crash(start("j", "H1", map), [ab])
  Fs.failing_calls = [each(0..200)]  // It makes about 100.
  expect not (is_blocked() catch _ { false })
}

test "a log that's busy isn't taken for a damaged one" {
  run = measure_and_crash(start("j", "H1", map), [ab])
  _holder = run_log.open(layout.log_folder("j", run.id), run.id)
  expect is_blocked() fails error.Error { cause: :busy, .. }
}
