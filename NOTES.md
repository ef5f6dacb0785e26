# Notes

## Open questions about the spec
- **When can't a damaged run's opening time be read?** Here it's whenever the log library won't hand
  it over. It does if the log has only lost its end. After a changed byte, or the loss of one of its
  files, it usually refuses the whole log, so the void's time stands in, and the report says so.
- **Is a folder in place of a log's file, or a file in place of its folder, damage or a read error?**
  Here it's damage, since no later attempt could read it, so the run can be voided.
- **Should a log that loses its tally too be noticed?** Here it isn't always. If the file `confirmed`
  is lost along with some of the entries, what's left can look like a first-version log, or like a
  run that was never opened, so `report` may show an earlier run.

## Rules that must always hold
1. A harness passes exactly when every expected connection is below the continuity limit and every
   other pair is above the isolation limit.
2. A run that's sealed or voided never changes.
3. No pair is measured twice in one run.
4. A measurement that the journal has confirmed is never lost, even if the power drops.
5. A run resumes at the first pair, in map order, that has no measurement.
6. Every opened run ends sealed or voided. A clean shutdown doesn't leave its run open, and after a
   crash each open run is offered for resumption.
7. Every opened run can be ended, even if its log is damaged, and ending it destroys nothing that
   was measured.
8. A damaged run never becomes a pass.
9. No word of a `pins` line is left out of the test unless it follows a lone `#`.

## Other rules
- A clean shutdown is Ctrl-C, SIGTERM or SIGHUP during a run, and it voids that run. Input that just
  ends, even by Ctrl-D, counts as a tester's crash, and leaves the run open. A run that a crash left
  open stays on offer until somebody resumes or voids it.
- Every two pins of a map are a pair, so a map of n pins has n(n-1)/2. Those that aren't connected
  are the spec's "every other pair".
- A harness may be tested again. Its serial gets a run with the next number, and keeps the others.
- The reading `open` is above every limit. That trusts the meter's range to reach the isolation
  limit.
- A run's date is the day on which it was opened, in UTC.
- `list` checks a record's summary and size, and `report` checks all of it.
- Technicians share one account, since only the one that opened a run can read or resume it while
  it's open.
- The journal has no defense against someone who can write to it.
- A reading that's exactly at its limit fails.
- A resistance is from 0 to about 9.2e12 ohms, with at most six decimal places. Any other number is
  refused, and never rounded.
- A measurement's time is when the journal received it, by the bench's clock. Times are in UTC.
- A tester's last line is dropped if it has no newline, since its number may be cut short.
- A map needs two pins or more, and a continuity limit that isn't above its isolation limit. A pin
  is on at most one `connect` line, after its `pins` line.
- A serial is one word, and its case matters, as a pin's does. It also has to fit in a file's name.
- A run keeps the map that it was opened with. `start` refuses to resume it with a different one.
- If a crash comes after the last measurement, the next `start`, `resume` or `void` seals the run.
  `void` then exits with 2.
- One command at a time may write to a serial, and a second is refused at once. Different serials
  can be tested side by side. A run that's being tested is listed and offered as open.
- `start` and `resume SERIAL` mention other serials' open runs on standard error.
- If a measurement can't be saved, or the tester stops reading, the run is left open.
- A shutdown that a crash or a disk failure cuts short isn't clean, so its run may stay on offer.
- A run or a serial's folder that can't be read is reported, the others are still listed, and the
  exit code is 2.
- A log that has lost a confirmed entry is damaged. An entry that was never confirmed may be dropped.
  A log that's only busy, denied or hit by a read error isn't damaged, and isn't voided.
- A damaged run can be voided even if every pair had been measured. Restoring its log after that
  changes nothing: the run stays void, and the log is kept.
- Moving a log away frees its run's number. If it's put back after another run has finished under
  that number, it's kept and reported, and blocks the serial. So does a log whose record is damaged,
  and a damaged log beside a whole run's record. `void` doesn't end those.
- A sound log that's put in place of a voided, damaged one counts as another run's only if the two
  opening times are known and differ.
