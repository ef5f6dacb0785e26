# Notes

## Open questions about the spec
- **Should the log of a run that was voided as damaged block its serial?** That record has no
  measurements, so it lacks all of the log's. But the log is never deleted, the run's report points to
  it and shows no pass, and voiding is how staff free the serial. So it doesn't block, even once it's
  restored.

## Rules that must always hold
1. A harness passes exactly when every expected connection is below the continuity limit and every
   other pair is above the isolation limit.
2. A run that's sealed or voided never changes.
3. No pair is measured twice in one run.
4. A measurement that the journal has confirmed is never lost, even if the power drops.
5. A run resumes at the first pair, in map order, that has no measurement.
6. Every opened run ends sealed or voided. A clean shutdown doesn't leave its run open, unless its
   journal or log was replaced. After a crash each open run is offered for resumption.
7. Every opened run can be ended, even if its log is damaged, and ending it destroys nothing that
   was measured.
8. A damaged run never becomes a pass.
9. No word of a `pins` line is left out of the test unless it follows a lone `#`.
10. Every failed pair of a run belongs to exactly one fault, and no other pair belongs to any.
11. A sealed run has no faults exactly when it passed.
12. A reading of at most six decimal places, from 0 to the largest resistance, is accepted, and is
    judged and shown as just that number.
13. Runs that an earlier version saved read back as they did, and open ones can still be resumed.
14. A refused reading leaves its pair untested.
15. No command deletes a confirmed measurement unless a record holds that same measurement.
16. Complete sets of readings give the same runs, whether they come in one stream or separately.

## Other rules
- A clean shutdown is Ctrl-C, SIGTERM or SIGHUP during a run, and it voids that run. Input that just
  ends, even by Ctrl-D, counts as a tester's crash, and leaves the run open. A run that a crash left
  open stays on offer until somebody resumes or voids it.
- Every two pins of a map are a pair, so a map of n pins has n(n-1)/2. Those that aren't connected
  are the spec's "every other pair".
- A harness may be tested again. Its serial gets a run with the next number, and keeps the others.
- The reading `open` is above every limit. That trusts the meter's range to reach the isolation
  limit.
- A run's date is the day on which it was opened, in UTC.
- `list` checks a record's summary and size, and `report` checks all of it.
- Technicians share one account, since only the one that opened a run can read or resume it while
  it's open.
- The journal has no defense against someone who can write to it.
- A reading that's exactly at its limit fails.
- The largest resistance is 9,223,372,036,854.775807 ohms, though a refusal says 9e12. A number's
  exponent has at most three digits.
- A map's limit is from 0 to the largest resistance, with at most six decimal places. Any other
  number gets the map refused, and is never rounded.
- A reading may have any number of decimal places. All of them are kept, and count for its verdict,
  its fault and `worst`.
- Exactly 9.9E+37, however it's spelled, is the reading `open`. A negative reading from -0.01 up is
  saved as 0. Any other that's negative or above the largest resistance is refused, by however little.
- A reading, and how far it is from its limit, are each shown to six decimal places at most, rounded
  from the exact number to the nearest, a half going up. Only a reading that equals its limit is
  `exactly at the limit`. A report says no more when rounding hides why a pair passed or failed.
- A measurement's time is when the journal received it, by the bench's clock. Times are in UTC.
- A tester's last line is dropped if it has no newline, since its number may be cut short.
- A map needs two pins or more, and a continuity limit that isn't above its isolation limit. A pin
  is on at most one `connect` line, after its `pins` line.
- A serial is one word, and its case matters, as a pin's does. It also has to fit in a file's name.
- `start` refuses a serial with an invisible character even if it has an open run. `resume` takes it.
- A run keeps the map that it was opened with. `start` refuses to resume it with a different one.
- If a crash comes after the last measurement, the next `start`, `resume` or `void` seals the run.
  `void` then exits with 2.
- One command at a time may write to a serial, and a second is refused at once. Different serials
  can be tested side by side. A run that's being tested is listed and offered as open.
- `start` and `resume SERIAL` mention other serials' open runs on standard error.
- If a measurement can't be saved, or the tester stops reading, the run is left open.
- A session's journal or log counts as replaced if it's moved away, or if the log is written over
  with anything but the same run. If the log was just deleted, voiding still saves the run, since
  nothing else has its measurements.
- A shutdown that a crash or a disk failure cuts short isn't clean, so its run may stay on offer.
- A run or a serial's folder that can't be read is reported, the others are still listed, and the
  exit code is 2.
- A log that has lost a confirmed entry is damaged. An entry that was never confirmed may be dropped.
  A log that's only busy, denied or hit by a read error isn't damaged, and isn't voided.
- A folder in place of a log's file, or a file in place of its folder, is damage.
- A damaged run's opening time can be read only if the log library hands it over. It does if the log
  has only lost its end, but usually not after a changed byte or the loss of one of its files.
- A damaged run can be voided even if every pair had been measured. Restoring its log after that
  changes nothing: the run stays void, and the log is kept.
- Moving a log away frees its run's number. If it's put back after another run has finished under
  that number, it's kept and reported, and blocks the serial. So does a log whose record is damaged,
  and a damaged log beside a whole run's record. `void` doesn't end those.
- A log that has a measurement which its record lacks, or has with another reading or time, is treated
  in that way too. Every entry that can be read counts, even if the log is damaged or its tally is
  lost or behind.
- A sound log that's put in place of a voided, damaged one counts as another run's only if the two
  opening times are known and differ.

### Faults
- A net is the pins of one `connect` line, or a pin on none. Two pins are joined if their reading is
  below the continuity limit. A net is broken if one of its own pairs reads `open` or above the
  isolation limit. An unmeasured pair neither joins nor fails.
- Faults take a run's failed pairs in this order:
  1. Two or more nets that joined pins link, directly or through other nets, are one fault. If any
     has several pins, and all that do are broken, it's a `miswire`, and takes every failed pair
     among their pins. Otherwise it's a `short`, and takes just those between its different nets.
  2. Each net with failed pairs of its own left is `open` if it's broken, or else `high`.
  3. Nets that the remaining failed pairs link, likewise, are one `leak`.
- Faults come in map order of their first failed pairs. Pins are in map order, and nets and groups in
  order of their first pins.
- `found` has a fault's pins in the groups that their joined pairs link. It leaves out a pin with no
  reading to another of them. Only pairs with both pins in the fault's nets count, so a cut wire
  whose ends both touch another net is still found in two groups.
- `worst` is a `high`'s highest failed reading, and a `short`'s or a `leak`'s lowest. A tie goes to
  the first pair in map order.
- A summary has a line for each kind and nets as they're written, whichever maps they came from. The
  highest count comes first. Ties go in byte order of kind and nets, and so do serials. A count of
  a thousand is written 1,000.
- A summary checks all of each record that it picks, so it reports damage that `list` doesn't see.
  Of the other days' records it checks only what `list` does.
- `--date` with a serial, or `--run` without one, is an error.
