# Notes

## Open questions about the spec
There are none.

## Rules that must always hold
1. A harness passes exactly when every expected connection is below the continuity limit and every
   other pair is above the isolation limit. So a reading that's exactly at its limit fails, and a
   damaged run never becomes a pass.
2. A run that's sealed or voided never changes.
3. No pair is measured twice in one run, and a run resumes at the first pair, in map order, that has
   no measurement.
4. A measurement that the journal has confirmed is never lost, even if the power drops, and no
   command deletes one unless a record holds that same measurement. Two exceptions are accepted: a
   journal or a log that's replaced in the very instant when a run is being saved, and a log beside
   its run's record that has lost its tally and another file.
5. Every opened run ends sealed or voided, and can be ended even if its log is damaged. A clean
   shutdown doesn't leave its run open, unless its journal or log was replaced. After a crash, each
   open run is offered for resumption until somebody resumes or voids it.
6. No word of a `pins` line is left out of the test unless it follows a lone `#`.
7. A reading from 0 to the largest resistance is accepted, and is judged as just that number. A
   refused reading leaves its pair untested.
8. Complete sets of readings give the same runs, whether they come in one stream or separately.
9. Every failed pair of a run belongs to exactly one fault, and no other pair belongs to any. So a
   sealed run has no faults exactly when it passed.
10. Every version reads the runs that earlier versions saved, and can resume the open ones.

## Other rules

### Maps, serials and readings
- A map needs two pins or more, and a continuity limit that isn't above its isolation limit. A pin
  is on at most one `connect` line, after its `pins` line.
- A serial is one word, and its case matters, as a pin's does. It also has to fit in a file's name.
  `start` refuses one with an invisible character even if it has an open run.
- The largest resistance is 9,223,372,036,854.775807 ohms, though a refusal says 9e12. A reading or a
  limit that's out of range is refused, by however little, and is never rounded to fit. A number's
  exponent has at most three digits.
- The reading `open` is above every limit. That trusts the meter's range to reach the isolation
  limit.
- How far a reading is from its limit is worked out from all its digits, and then rounded as a
  reading is. Only a reading that equals its limit is `exactly at the limit`.
- Times are in UTC, by the bench's clock. A measurement's time is when the journal received it, and a
  run's date is the day on which it was opened.

### Sessions
- A harness may be tested again. Its serial gets a run with the next number, and keeps the others.
- A run keeps the map that it was opened with. `start` refuses to resume it with a different one.
- A run is left open if its input just ends, even by Ctrl-D, if the tester stops reading, or if a
  measurement can't be saved. It may be too if a crash or a disk failure cuts a shutdown short.
- A tester's last line is dropped if it has no newline, since its number may be cut short.
- If a crash comes after the last measurement, the next `start`, `resume` or `void` seals the run.
  `void` then exits with 2.
- One command at a time may write to a serial, and a second is refused at once. Different serials
  can be tested side by side. A run that's being tested is listed and offered as open.
- `start` and `resume SERIAL` mention other serials' open runs on standard error.
- A session's journal or log counts as replaced if it's moved away, or if the log is written over
  with anything but the same run. If the log was just deleted, voiding still saves the run, since
  nothing else has its measurements.

### Damaged and leftover logs
- A run or a serial's folder that can't be read is reported, the others are still listed, and the
  exit code is 2.
- A log is damaged if it has lost a confirmed entry, or has a folder in place of a file or a file in
  place of its folder. An entry that was never confirmed may be dropped. A log that's only busy,
  denied or hit by a read error isn't damaged, and isn't voided.
- A damaged run's opening time can be read only if the log library hands it over. It does if the log
  has only lost its end, but usually not after a changed byte or the loss of one of its files.
- A damaged run can be voided even if every pair had been measured. Its own log never blocks its
  serial after that, even once it's restored. A sound log in its place counts as another run's only
  if the two opening times are known and differ.
- Moving a log away frees its run's number. A log beside a record is kept, is reported and blocks its
  serial if it's another run's, if the record is damaged, or if the log is damaged and the record is
  of a whole run. `void` doesn't end those.
- When a log is compared with its record, every entry that can be read counts, with its reading and
  its time, even if the log is damaged or its tally is lost or behind.

### Faults
- Two pins are joined if their reading is below the continuity limit. A net is broken if one of its
  own pairs reads `open` or above the isolation limit. An unmeasured pair neither joins nor fails.
- Faults take a run's failed pairs in this order:
  1. Two or more nets that joined pins link, directly or through other nets, are one fault. If any
     has several pins, and all that do are broken, it's a `miswire`, and takes every failed pair
     among their pins. Otherwise it's a `short`, and takes just those between its different nets.
  2. Each net with failed pairs of its own left is `open` if it's broken, or else `high`.
  3. Nets that the remaining failed pairs link, likewise, are one `leak`.
- Faults come in map order of their first failed pairs. Pins are in map order, and nets and groups in
  order of their first pins.
- `found` has a fault's pins in the groups that their joined pairs link. It leaves out a pin with no
  reading to another of them. Only pairs with both pins in the fault's nets count, so a cut wire
  whose ends both touch another net is still found in two groups.
- `worst` is a `high`'s highest failed reading, and a `short`'s or a `leak`'s lowest, by all their
  digits. A tie goes to the first pair in map order.
- A summary has a line for each kind and nets as they're written, whichever maps they came from. Ties
  go in byte order of kind and nets, and so do serials. A count of a thousand is written 1,000.
- With `--date`, a summary checks only what `list` does of the other days' records.
- `--date` with a serial, or `--run` without one, is an error.
