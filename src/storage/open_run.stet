// Opens a run, and measures and finishes it through an OpenRun.
pub module

import error
import io
import rules/connector_map { ConnectorMap, Pair }
import rules/run {
  Measurement, Opening, Reading, Reason, Refusal, Run, RunId, Serial, has_same_contents,
}
import ./layout
import ./leftover
import ./record
import ./run_files { Replaced, RunFiles }
import ./run_log { DamagedLog }
import ./stored { DamagedRun }

// An open run, which no other process can write to meanwhile. Its holder has to seal it, void it,
// or say that it's left for recovery. Since each of those uses it up, nothing can write to a
// finished run.
pub unique type OpenRun {
  pub readonly run: Run,
  pub readonly is_resumed: Bool,
  files: RunFiles,
} must finish
  claim @run.state is :open

// An open run whose log is damaged, so that it can only be voided. It keeps the serial locked.
pub unique type BlockedRun { root: Path, id: RunId, damage: DamagedLog, lock: io.Lock }

pub type Reopened = sound(OpenRun) | blocked(BlockedRun)

// Opens the serial's next run. If it has an open run with the same map, resumes that instead.
pub fn start(root: Path, serial: Serial, map: ConnectorMap) -> OpenRun
    fails DamagedLog | error.Error | io.Error {
  claim if succeeds { result.run.id.serial == serial and result.run.map == map }
  claim before run_log.open(folder, id) {
    id.serial == serial and folder == layout.log_folder(root, id)
  }

  // A new run is empty, and its opening is in the log.
  claim if succeeds and not result.is_resumed {
    result.run.measurements.is_empty()
      and Clock.now returned result.run.opened
      and run_log.append(entry: :opened(result.run.opening())) returned _
  }

  // The log would make this folder private, and then no other account could look up any run.
  io.make_folders(layout.logs_folder(root))
  lock = lock_serial(root, serial)
  unfinished = leftover.clear_away(root, serial)
  id = unfinished.last() else next_id(root, serial)
  (log, replayed) = run_log.open(layout.log_folder(root, id), id)
  var files = RunFiles(root, id, log, lock)
  if take replayed is some(run) {
    if run.map != map {
      fail error.other("{serial} has an open run with a different map: resume it or void it")
    }

    return OpenRun { run, is_resumed: true, files }
  }

  opening = Opening { id, at: Clock.now(), map }
  run_log.append_opening(edit files.log, opening)
  OpenRun { run: Run(opening), is_resumed: false, files }
}

pub fn resume(root: Path, serial: Serial) -> OpenRun fails DamagedLog | error.Error | io.Error {
  claim if succeeds { result.run.id.serial == serial }
  claim before run_log.open(folder, id) {
    id.serial == serial and folder == layout.log_folder(root, id)
  }

  match take reopen(root, serial) {
    :sound(open) => open
    :blocked(blocked) => fail blocked.damage
  }
}

// Takes over the serial's open run, whether or not it can go on.
pub fn reopen(root: Path, serial: Serial) -> Reopened fails error.Error | io.Error {
  claim if succeeds and result is :sound(open) { open.run.id.serial == serial }

  // A run is blocked only if it has no record, and its own log was found to be damaged.
  claim if succeeds and result is :blocked(blocked) {
    blocked.root == root
      and blocked.id.serial == serial
      and any leftover.clear_away(_, _) returned unfinished { unfinished.last() == blocked.id }
      and run_log.open(id: blocked.id) failed DamagedLog(_)
  }

  claim before run_log.open(folder, id) {
    id.serial == serial and folder == layout.log_folder(root, id)
  }

  // Taking the lock makes the serial's folder, which a mistyped serial shouldn't get.
  if not layout.logged_ids(root).any(id => id.serial == serial) { fail no_open_run(serial) }
  lock = lock_serial(root, serial)
  unfinished = leftover.clear_away(root, serial)
  id = unfinished.last() else fail no_open_run(serial)
  (log, replayed) = run_log.open(layout.log_folder(root, id), id) catch DamagedLog(damage) {
    return :blocked(BlockedRun { root, id, damage, lock })
  }

  run = replayed else fail no_open_run(serial)
  files = RunFiles(root, id, log, lock)
  :sound(OpenRun { run, is_resumed: true, files })
}

fn no_open_run(serial: Serial) -> error.Error { error.other("{serial} has no open run") }

fn lock_serial(root: Path, serial: Serial) -> io.Lock {
  folder = layout.serial_folder(root, serial)
  io.make_folders(folder)
  io.lock("{folder}/", 0s) catch io.Error { reason: :busy, .. } {
    fail error.other("{serial} is busy: another command has its run open")
  }
}

fn next_id(root: Path, serial: Serial) -> RunId {
  claim if succeeds {
    result.serial == serial and any layout.finished_ids(_, of) returned finished {
      of == serial and every id in finished { id.number < result.number }
    }
  }

  last = layout.finished_ids(root, serial).map(id => id.number).max() else 0
  RunId { serial, number: last + 1 }
}

// Returns the measurement once it's on disk.
pub fn OpenRun.measure(edit self, pair: Pair, reading: Reading) -> Measurement
    fails Refusal | Replaced | error.Error | io.Error {
  // A measurement counts only once it's logged, and one that's refused never reaches the log.
  claim before Run.measure(_, applied) { run_log.append(entry: :measured(applied)) returned _ }
  claim before run_log.append(_, _) { old @run.refusal(pair) is none }
  claim if succeeds {
    Run.measure returned _ and @run.measurements.get(pair) == result
  }

  claim if succeeds {
    result.pair == pair and result.reading == reading
  } else {
    identical(@run, old @run)
  }

  // It's stamped with the time at which it's taken, and nothing else about the run changes.
  claim if succeeds { Clock.now returned result.at }
  claim if succeeds {
    @run.measurements.values() == (old @run.measurements).values() + [result]
  }

  claim @run.opening() == (old @run).opening()

  // Only the disk, or a replaced journal, can keep an untested pair from being measured.
  claim if old @run.refusal(pair) is none {
    succeeds or RunFiles.check_not_moved failed _ or run_log.append failed _
  }

  if @run.refusal(pair) is some(refusal) { fail refusal }
  @files.check_not_moved(@run.id)
  measurement = Measurement { pair, reading, at: Clock.now() }
  run_log.append(edit @files.log, :measured(measurement))
  @run.measure(measurement)
  measurement
}

// Returns the run once its verdict is on disk.
pub fn OpenRun.seal(take self) -> Run fails Refusal | Replaced | error.Error | io.Error {
  claim if succeeds {
    result.state is :sealed(_, at)
      and Clock.now returned at
      and RunFiles.save(finished: result) returned _
  }

  claim before RunFiles.save(_, finished) { has_same_contents(finished, old @run) }
  claim if succeeds { has_same_contents(result, old @run) }
  claim if old @run.next is none { succeeds or RunFiles.save failed _ }

  var OpenRun { run, files, .. } = take self
  run.seal(Clock.now())
  files.save(run)
  run
}

// Returns the run once its end is on disk.
pub fn OpenRun.void(take self, reason: Reason) -> Run
    fails Refusal | Replaced | error.Error | io.Error {
  claim if succeeds {
    result.state is :voided(saved_reason, at)
      and saved_reason == reason
      and Clock.now returned at
      and RunFiles.save(finished: result) returned _
  }

  claim before RunFiles.save(_, finished) { has_same_contents(finished, old @run) }
  claim if succeeds { has_same_contents(result, old @run) }
  claim if old @run.next is not none { succeeds or RunFiles.save failed _ }

  var OpenRun { run, files, .. } = take self
  run.void(reason, Clock.now())
  files.save(run)
  run
}

// Saving the record is the only step, so a crash leaves the run either as it was or voided.
pub fn BlockedRun.void(take self, reason: Reason) fails io.Error {
  // No file is replaced or removed, and the log isn't touched.
  claim never uses files except [io.save_new]
  claim if succeeds { io.save_new returned _ }
  claim before io.save_new(path, saved, _) {
    path == layout.record_file(old @root, old @id)
      and any Clock.now() returned voided {
        saved == record.encode_damaged(DamagedRun {
          id: old @id,
          opened: old @damage.opened,
          reason,
          voided,
        })
      }
  }

  run = DamagedRun { id: @id, opened: @damage.opened, reason, voided: Clock.now() }
  io.save_new(layout.record_file(@root, @id), record.encode_damaged(run))
}

// For when the tester or the disk has failed. The run stays open, just as after a power loss.
pub fn OpenRun.leave_for_recovery(take self) -> Run {
  claim result.state is :open and identical(result, old @run)

  OpenRun { run, files: _files, .. } = take self
  run
}

pub fn OpenRun.check_not_moved_or_overwritten(self) fails Replaced | error.Error | io.Error {
  @files.check_not_moved_or_overwritten(@run)
}
