# Reviews

## 2027-01-07, of 6e49a99

One small bug, in what a session prints. With sound files, I saw no wrong verdict, lost measurement
or panic.

### Bug: an early shutdown leaves out the output's first line

- **Input:** With any good map, run `harness start S w.map` with its input held open, and send it
  SIGTERM while it opens the run. Here, a signal 2 or 3 ms after launch did it 40 times in 40. SIGINT
  and SIGHUP do the same.
- **Right answer:** `opened S run 1`, and then `voided`. README.md says that the output begins with
  `opened SERIAL run N` or `resumed SERIAL run N`.
- **What it did:** It printed only `voided`, so the tester isn't told which run that was. On a resumed
  run with every pair measured, it printed only `sealed fail`. The run itself was saved correctly.

### For the owner to decide

README.md or NOTES.md names each of these gaps. I tried them, and each could hurt a user.

1. **Restoring a damaged log from an older backup can turn a failure into a pass.** I copied an open
   run's log, measured A B as a fail, and cut the log short. `resume` said "restore the log or void
   the run". With the copy restored, it asked for A B again, with no warning, and the run sealed as a
   pass. `faults` showed nothing. README.md lists an older copy among the things that someone with
   write access could do, but staff who just follow that message get there too.
2. **After that, a newer copy of the log is deleted without a word.** I finished a run from an older
   copy, and put back the sound log that had its two failed readings. The serial's next `start`
   removed that log, though the record has neither reading.
3. **A log that loses its tally along with its entries hides its run.** Run 1 passed, and run 2 was
   open with two failures. With the files in open/S.2 gone, `report S` showed run 1's PASS, and
   `resume` offered nothing. Both exited with 0. With just `confirmed` and `log.0` gone, `list` left
   the run out and exited with 0, while `resume S` called its log damaged.
4. **A report can seem to contradict its own limits.** Under "below 0.5", `+4.99999999E-01` shows as
   `0.5` and `pass`. Under "above 1,000,000", 999999.9999999 and 1000000.0000001 both show as
   `1,000,000`, one as `fail: 0 ohms under the limit` and one as `pass`. No command shows the digits
   that decided it. This is the open question in NOTES.md.
5. **Going back one version can void a sound run for good.** The build of 2c0ed04 called a new open
   run damaged, and let me void it. This build then reports it with no measurements.
6. **`list` shows `pass` for a record with a changed byte,** and exits with 0. `report` and `faults`
   say that it's damaged.

### What I tried

- 1,500 random maps with about 27,000 readings, against a model in exact fractions that I wrote
  for the review. They had odd spellings, junk, ties, and numbers at and beside each limit and each
  end of the range. Each run was interrupted and resumed. Replies, report rows, faults and the
  summary all agreed.
- Open, sealed and voided runs from the builds of fcdc865 and 2c0ed04. They read back the same, and
  the open ones resumed with a meter's readings.
- About 9,000 sessions that were sent SIGKILL, SIGINT, SIGTERM or SIGHUP at a random moment, three
  serials at a time, beside 26,000 reading commands. Also Ctrl-C, Ctrl-D and a hangup on a terminal.
- An open log cut short or changed at each byte in use, half removed, replaced or removed during a
  session, and copied to another serial. A file size limit, and closed or full standard streams.
- A journal and a map reached through links, which work, and links that lead out of a journal, which
  are refused with exit code 2. A journal inside another, odd and long serials, and the program's
  output as its input.
- 600 pins with all 179,700 pairs failed. Measuring took 50 s, and each other command under 0.4 s.

I didn't try a second account or a real power loss.

## 2027-01-07, a second review, of b730e2a

One bug, which loses confirmed measurements, but only if the journal's folder is replaced during a
session. The code hasn't changed since the review above, so its findings stand.

### Bug: a session whose journal was replaced destroys another run when it's voided

- **Input:** The map is README.md's, saved as w.map.
  1. Run `harness start S w.map`, send it `measure A B open`, and leave it waiting.
  2. Archive the journal with `mv journal old`.
  3. Test S in the new journal. This prints `opened S run 1`, `saved A B fail` and `saved A C fail`:
     `printf 'measure A B 7\nmeasure A C 9\n' | harness start S w.map`
  4. Press Ctrl-C in the first session, or send it `void pulled`.
- **Right answer:** The new journal's run keeps its two failures, and is still offered for
  resumption. By rules 4 and 7 in NOTES.md, a confirmed measurement is never lost, and ending a run
  destroys nothing that was measured. The first session should void its own run, or leave it open
  and say so, as it does if it's sent a measurement at step 4.
- **What it did:** It printed `voided`, with no warning, and deleted the other run's log. `report S`
  now shows the first session's run in its place: VOID, with A B as a pass and `0 failed`. `faults`
  and `resume` print nothing, and both failures are gone for good. The run that was said to be voided
  is still open in old/.
- **Also seen** when the journal is a link that's pointed at a new folder, and when the second session
  is still running. If the journal is replaced by a copy of itself, as from a backup, what was
  measured in the copy is lost in the same way.

### For the owner to decide

No rule clearly forbids these, but each could hurt a user.

1. **Feeding several sessions from one stream can pass a bad harness.** A session swallows some of the
   input that follows its last pair. I piped three 100-pin harnesses' readings into a loop of
   `start H1`, `start H2` and `start H3`. H2's first reading was a dead short. H2 never saw it, filled
   its missing pairs from H3's readings, and sealed as a pass. The only sign was one `refused` line.
   README.md doesn't say that each session needs an input of its own.
2. **An invisible character makes a separate serial that looks the same.** B1 passed, and then failed
   a retest with a byte-order mark before its serial, as the first line of a spreadsheet's export can
   have. `report B1` still shows PASS. A zero-width space or a soft hyphen is accepted too.
3. **Mixed line endings can leave pins out of a test.** A lone carriage return doesn't end a comment,
   though many editors show it as a new line. With `pins A B # J1`, a carriage return and
   `pins C D # J2`, the map has only A and B, and the run seals as a pass after one reading.
4. **A backup that's taken during a test can be damaged.** Of 50 copies by `cp -a`, 10 had a log that
   was called damaged, all from one of five journals. I copied one back over its journal after the
   run had sealed. `start` and `void` then refused that serial with "the log … is damaged", and no
   advice. NOTES.md names that block, but nothing says how to back up a journal or lift the block.
5. **A no-break space joins two pins into one.** `pins A B C D` with one between C and D is accepted
   as three pins. The run opens, and readings for C or D are refused as not being pairs of the map.

### What I tried

- 3,765 runs of the built program with a kill, SIGTERM, an I/O error or a full disk injected at one
  file system call after another. They covered a new run, a resume, a torn log, `void`, `report`,
  `list` and clearing a leftover log. Nothing confirmed was lost, no sound log was called damaged, and
  the serial could always be tested afterward.
- A system without `renameat2`, `openat2`, `statx` or `flock`. Only the last stops it, with exit code 2.
- A tester that dies on a pipe or a socket, with standard error joined to it or not. A signal while
  the output pipe is full, SIGQUIT, and ignored signals as under `nohup`.
- A journal that's moved, relinked or copied during a session, and a serial's lock folder removed.
- Odd options, dates and run numbers, an empty `HARNESS_JOURNAL`, a map from a pipe, and maps and
  tester's lines with CR LF, Latin-1 or control characters.
- 53,000 finished runs, 3,000 of them of one serial, and 1,000 open runs. Also 1,500 pins, with all
  1,124,250 pairs sent in reverse order. On a memory disk, measuring those took 48 s, and no other
  command took over 2.2 s.

I didn't try a second account, a real power loss or a clock that jumps. I didn't check README.md's
account of the proofs again.
