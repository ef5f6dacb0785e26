# Reviews

## 2027-01-07, of 6e49a99

One small bug, in what a session prints. With sound files, I saw no wrong verdict, lost measurement
or panic.

### Bug: an early shutdown leaves out the output's first line

- **Input:** With any good map, run `harness start S w.map` with its input held open, and send it
  SIGTERM while it opens the run. Here, a signal 2 or 3 ms after launch did it 40 times in 40. SIGINT
  and SIGHUP do the same.
- **Right answer:** `opened S run 1`, and then `voided`. README.md says that the output begins with
  `opened SERIAL run N` or `resumed SERIAL run N`.
- **What it did:** It printed only `voided`, so the tester isn't told which run that was. On a resumed
  run with every pair measured, it printed only `sealed fail`. The run itself was saved correctly.

### For the owner to decide

README.md or NOTES.md names each of these gaps. I tried them, and each could hurt a user.

1. **Restoring a damaged log from an older backup can turn a failure into a pass.** I copied an open
   run's log, measured A B as a fail, and cut the log short. `resume` said "restore the log or void
   the run". With the copy restored, it asked for A B again, with no warning, and the run sealed as a
   pass. `faults` showed nothing. README.md lists an older copy among the things that someone with
   write access could do, but staff who just follow that message get there too.
2. **After that, a newer copy of the log is deleted without a word.** I finished a run from an older
   copy, and put back the sound log that had its two failed readings. The serial's next `start`
   removed that log, though the record has neither reading.
3. **A log that loses its tally along with its entries hides its run.** Run 1 passed, and run 2 was
   open with two failures. With the files in open/S.2 gone, `report S` showed run 1's PASS, and
   `resume` offered nothing. Both exited with 0. With just `confirmed` and `log.0` gone, `list` left
   the run out and exited with 0, while `resume S` called its log damaged.
4. **A report can seem to contradict its own limits.** Under "below 0.5", `+4.99999999E-01` shows as
   `0.5` and `pass`. Under "above 1,000,000", 999999.9999999 and 1000000.0000001 both show as
   `1,000,000`, one as `fail: 0 ohms under the limit` and one as `pass`. No command shows the digits
   that decided it. This is the open question in NOTES.md.
5. **Going back one version can void a sound run for good.** The build of 2c0ed04 called a new open
   run damaged, and let me void it. This build then reports it with no measurements.
6. **`list` shows `pass` for a record with a changed byte,** and exits with 0. `report` and `faults`
   say that it's damaged.

### What I tried

- 1,500 random maps with about 27,000 readings, against a model in exact fractions that I wrote
  for the review. They had odd spellings, junk, ties, and numbers at and beside each limit and each
  end of the range. Each run was interrupted and resumed. Replies, report rows, faults and the
  summary all agreed.
- Open, sealed and voided runs from the builds of fcdc865 and 2c0ed04. They read back the same, and
  the open ones resumed with a meter's readings.
- About 9,000 sessions that were sent SIGKILL, SIGINT, SIGTERM or SIGHUP at a random moment, three
  serials at a time, beside 26,000 reading commands. Also Ctrl-C, Ctrl-D and a hangup on a terminal.
- An open log cut short or changed at each byte in use, half removed, replaced or removed during a
  session, and copied to another serial. A file size limit, and closed or full standard streams.
- A journal and a map reached through links, which work, and links that lead out of a journal, which
  are refused with exit code 2. A journal inside another, odd and long serials, and the program's
  output as its input.
- 600 pins with all 179,700 pairs failed. Measuring took 50 s, and each other command under 0.4 s.

I didn't try a second account or a real power loss.
