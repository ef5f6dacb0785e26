import system { FakeDisk }
import rules/connector_map { Pin }

with Fs, Disk, FileInfo, FileControl = FakeDisk.new()

const map = ConnectorMap {
  continuity_limit: 0.5,
  isolation_limit: 1_000_000,
  pins: [Pin { name: "A", net: 0 }, Pin { name: "B", net: 1 }, Pin { name: "C", net: 0 }],
}

const ab = Pair { first: 0, second: 1 }
const ac = Pair { first: 0, second: 2 }
const bc = Pair { first: 1, second: 2 }

// Measures the pairs as open circuits, and stops as a killed process would.
fn measure_and_crash(take open: OpenRun, pairs: [Pair]) -> Run {
  for pair in pairs {
    _ = open.measure(pair, :open) catch _ { panic("it wasn't measured") }
  }

  wal.ended(open.files.log)
  open.leave_for_recovery()
}

test "an interrupted run replays after a power loss" {
  before = measure_and_crash(start("j", "H1", map), [ab, bc])
  Disk.restart(each(0..4))
  after = measure_and_crash(resume("j", "H1"), [])
  expect after == before and after.next == ac
}

test "a sealed run moves from its log to its record, and the serial gets a new run" {
  _ = measure_and_crash(start("j", "H1", map), [ab, ac, bc])
  sealed = resume("j", "H1").seal()
  expect sealed.state is :sealed(:failed, _)
  expect record.decode(io.read("j/finished/H1/1")) == sealed
  expect io.list_names("j/open").is_empty()
  expect start("j", "H1", map).void("pulled").id.number == 2
}
