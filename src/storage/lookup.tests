import system { FakeDisk }
import rules/connector_map { ConnectorMap, Pair, Pin }
import rules/exact_ohms { ExactOhms }
import ./open_run

with Fs, Disk, FileInfo, FileControl = FakeDisk.new()

const map = ConnectorMap {
  continuity_limit: 0.5,
  isolation_limit: 1_000_000,
  pins: [Pin { name: "A", net: 0 }, Pin { name: "B", net: 0 }],
}

test "open and finished runs are found, in order" {
  voided = open_run.start("j", "H2", map).void("pulled")
  open = open_run.start("j", "H2", map).leave_for_recovery()
  other = open_run.start("j", "H1", map).void("pulled")
  expect all_ids("j") == Found { ids: [other.id, voided.id, open.id] }
  expect ids("j", "H2") == [voided.id, open.id]
  expect possibly_open_ids("j") == [open.id]
  for run in [voided, open] {
    expect load("j", run.id) == :whole(run)
    expect load_summary("j", run.id) == Summary(run)
  }

  expect load("j", RunId { serial: "H1", number: 2 }) is none
}

test "a long summary is read too" {
  run = open_run.start("j", "H1", map).void("x".repeat(2 * usual_summary_bytes))
  expect load_summary("j", run.id) == Summary(run)
}

test "one harness's record can't stand in for another's" {
  _ = open_run.start("j", "H1", map).void("pulled")
  other = open_run.start("j", "H2", map).void("pulled")
  io.copy_file("j/finished/H1/1", "j/finished/H2/1")
  expect load("j", other.id) fails error.Error { .. }
  expect load_summary("j", other.id) fails error.Error { .. }
}

test "no changed byte of a log silently alters or drops a measurement" {
  three_pins = ConnectorMap { ..map, pins: map.pins + [Pin { name: "C", net: 2 }] }
  var open = open_run.start("j", "H1", three_pins)
  for second in 1..=2 {
    _ = open.measure(Pair { first: 0, second }, :ohms(ExactOhms(0.1))) catch _ {
      panic("it wasn't measured")
    }
  }

  run = open.leave_for_recovery()
  path: Path = "j/open/H1.1/log.0"
  log = io.read(path)

  // The file is padded with zeros.
  last = log.find_last_where(byte => byte != 0) else panic("it has entries")
  for at in 0..=last {
    var changed = copy log
    changed[at] ^= 1
    io.save(path, changed)
    loaded = load("j", run.id) catch DamagedLog(_) { continue }
    expect loaded == :whole(run)
  }
}

test "a record of any size but its own is refused by a listing, as by a report" {
  run = open_run.start("j", "H1", map).void(each("pulled", "x".repeat(usual_summary_bytes)))
  path = layout.record_file("j", run.id)
  saved = io.read(path)
  padded = saved + List.filled(64, u8(0))
  for size in 0..=padded.size {
    if size == saved.size { continue }
    io.save(path, padded[..size])
    expect load("j", run.id) fails error.Error { .. }
    expect load_summary("j", run.id) fails error.Error { .. }
  }
}
