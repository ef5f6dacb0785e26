# Notes

## Open questions about the spec
- **What is a clean shutdown?** Here it's Ctrl-C, SIGTERM or SIGHUP during a run, and it voids that
  run, since none may be left dangling. So a run can't be paused on purpose. Input that just ends
  looks the same as a tester that crashed, so it leaves the run open. A run that an earlier crash
  left open stays on offer until somebody resumes or voids it.
- **Which pairs are "every other pair"?** Here it's every two pins of the map that aren't connected,
  so that a map can't leave a short untested. A map of n pins has n(n-1)/2 pairs.
- **May a harness be tested again, as after rework?** Here it may. The serial gets a new run with
  the next number, and keeps its earlier ones.
- **What does a meter that's over its range report?** Here it sends `open`, which counts as above
  every limit. That trusts the meter's range to reach the isolation limit.
- **Which date does a run have?** Here it's the day on which it was opened, in UTC.

## Rules that must always hold
1. A harness passes exactly when every expected connection is below the continuity limit and every
   other pair is above the isolation limit.
2. A run that's sealed or voided never changes.
3. No pair is measured twice in one run.
4. A measurement that the journal has confirmed is never lost, even if the power drops.
5. A run resumes at the first pair, in map order, that has no measurement.
6. Every opened run ends sealed or voided. A clean shutdown doesn't leave its run open, and after a
   crash each open run is offered for resumption.
