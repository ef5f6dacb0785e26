import system { FakeDisk }
import rules/connector_map { ConnectorMap, Pin }
import ./open_run

with Fs, Disk, FileInfo, FileControl = FakeDisk.new()

const map = ConnectorMap {
  continuity_limit: 0.5,
  isolation_limit: 1_000_000,
  pins: [Pin { name: "A", net: 0 }, Pin { name: "B", net: 0 }],
}

test "open and finished runs are found, in order" {
  voided = open_run.start("j", "H2", map).void("pulled")
  open = open_run.start("j", "H2", map).leave_for_recovery()
  other = open_run.start("j", "H1", map).void("pulled")
  expect ids("j", none) == [other.id, voided.id, open.id]
  expect ids("j", "H2") == [voided.id, open.id]
  expect possibly_open_ids("j") == [open.id]
  for run in [voided, open] {
    expect load("j", run.id) == run
    expect load_summary("j", run.id) == Summary(run)
  }

  expect load("j", RunId { serial: "H1", number: 2 }) is none
}

test "a long summary is read too" {
  run = open_run.start("j", "H1", map).void("x".repeat(2 * usual_summary_bytes))
  expect load_summary("j", run.id) == Summary(run)
}

test "one harness's record can't stand in for another's" {
  _ = open_run.start("j", "H1", map).void("pulled")
  other = open_run.start("j", "H2", map).void("pulled")
  io.copy_file("j/finished/H1/1", "j/finished/H2/1")
  expect load("j", other.id) fails error.Error { .. }
  expect load_summary("j", other.id) fails error.Error { .. }
}
