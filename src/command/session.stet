// Takes a tester's measurements into an open run, and then ends the run.
pub module

import error
import io
import tasks
import rules/run { Reason, Refusal, Run, has_same_contents, is_within_limit }
import storage/open_run { OpenRun }
import storage/run_files { Replaced }
import ./tester

const shutdown_reason: Reason = "the journal was shut down before the test was complete"

// A shutdown stops the tester too, so the input may end just before our own signal arrives.
const signal_delay = 250ms

// Returns the run as it's left, which is open only if the tester or the disk failed. Canceling the
// task is a clean shutdown, which voids the run.
pub fn serve(take open: OpenRun) -> Run fails Refusal | Replaced | error.Error | io.Error {
  claim if succeeds and result.state is :open { is_shutting_down returned false }

  var void_reason = take_measurements(edit open) catch e {
    if not tasks.is_canceled() { Log.line("harness: {e}") }
    none
  }

  if open.run.next is not none and void_reason is none and is_shutting_down() {
    void_reason = shutdown_reason
  }

  finish(open, void_reason)
}

fn is_shutting_down() -> Bool { tasks.sleep(signal_delay) is not :woke }

// Seals the run if every pair is measured, so that voiding can't hide a verdict. Otherwise it's
// voided if there's a reason, and else left for recovery.
pub fn finish(take open: OpenRun, void_reason: Reason?) -> Run
    fails Refusal | Replaced | error.Error | io.Error {
  claim if succeeds {
    (result.state is :sealed(_, _)) == (old open.run.next is none)
  }

  claim if succeeds and void_reason is not none { result.state is not :open }
  claim if succeeds and result.state is :voided(reason, _) { void_reason == reason }
  claim if succeeds { has_same_contents(result, old open.run) }

  if open.run.next is none { return open.seal() }
  if void_reason is some(reason) { open.void(reason) } else { open.leave_for_recovery() }
}

// Goes on until every pair is measured or the input ends. If the tester asks to void the run before
// that, returns its reason.
fn take_measurements(edit open: OpenRun) -> Reason? {
  // A line that's refused measures nothing.
  claim before OpenRun.measure(_, pair, reading) {
    last tester.parse returned :measure(pair, reading)
  }

  send("{if open.is_resumed { "resumed" } else { "opened" }} {open.run.id.title()}")
  var is_first_line = true
  while open.run.next is some(next) {
    send("next {open.run.map.pair_name(next)}")
    line = tester.read_line(is_first_line) else {
      // Whoever resumes the run has to hear if it's no longer here.
      open.check_not_moved_or_overwritten()
      return none
    }

    is_first_line = false
    request = tester.parse(open.run.map, line) catch bad_line {
      send("refused {bad_line.message}")
      continue
    }

    match request {
      :void(reason) => return reason
      :measure(pair, reading) => {
        saved = open.measure(pair, reading) catch Refusal(refusal) {
          send("refused {refusal.message}")
          continue
        }

        outcome = if is_within_limit(open.run.map, saved) { "pass" } else { "fail" }
        send("saved {open.run.map.pair_name(pair)} {outcome}")
      }
    }
  }

  none
}

// This isn't buffered, since the tester may be waiting for the line.
fn send(line: Str) { io.write_stdout("{line}\n") }
