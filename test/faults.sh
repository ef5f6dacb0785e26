#!/bin/sh
# Has the built program, $PROGRAM, name the faults of 200 pins whose every pair has failed. It runs
# in an empty folder.
set -eu

# There are 100 wires, each from a pin to the one that's 100 later.
awk 'BEGIN {
  print "continuity 0.5\nisolation 1e6"
  for (i = 0; i < 200; i++) print "pins P" i
  for (i = 0; i < 100; i++) print "connect P" i " P" i + 100
}' > map
nets=$(awk 'BEGIN { for (i = 0; i < 100; i++) printf "%sP%d P%d", i ? " / " : "", i, i + 100 }')

# Prints the reading $1 for each wire, and $2 for each other pair.
readings() {
  awk -v wire="$1" -v gap="$2" 'BEGIN {
    for (i = 0; i < 200; i++)
      for (j = i + 1; j < 200; j++) print "measure P" i " P" j " " (j == i + 100 ? wire : gap)
  }'
}

# Checks that `faults`, with these arguments, prints the file `expected` within seconds.
expect_faults() {
  timeout 10 "$PROGRAM" faults "$@" > out
  diff expected out
}

# Every wire is cut, and every other pair is joined. The last is left out, so it's read from a log.
readings open 0.1 | sed '$d' | "$PROGRAM" start M map > /dev/null || [ $? = 4 ]
cat > expected <<END
M run 1: OPEN, 19,899 of 19,900 pairs measured, 1 fault
miswire $nets: 19,899 pairs, found $(seq -s ' ' -f 'P%g' 0 199)
Some pairs weren't measured, so this may be incomplete.
END
expect_faults M

# Every pair is between the limits.
readings 7 7 | "$PROGRAM" start L map > /dev/null 2>&1 || [ $? = 1 ]
{
  echo 'L run 1: FAIL, 19,900 of 19,900 pairs measured, 101 faults'
  echo "leak $nets: 19,800 pairs, worst P0 P1 7 ohms"
  for i in $(seq 0 99); do
    echo "high P$i P$((i + 100)): 1 pair, found P$i / P$((i + 100)), worst P$i P$((i + 100)) 7 ohms"
  done
} > expected
expect_faults L

{
  for i in $(seq 0 99); do echo "1 high P$i P$((i + 100)): L"; done | LC_ALL=C sort
  echo "1 leak $nets: L"
  echo "1 miswire $nets: M"
} > expected
expect_faults
