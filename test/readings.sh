#!/bin/sh
# Sends the built program, $PROGRAM, very long readings, and a meter's own for 200 pins. It runs in
# an empty folder.
set -eu

# Only the last of two million digits decides each of these, and it has to survive the log.
printf 'continuity 0.5\nisolation 1e6\npins A B C\nconnect A C\n' > map
digits() { head -c 2000000 /dev/zero | tr '\0' "$1"; }
printf 'measure A B 1000000.%s1\nmeasure A C 0.4%s\n' "$(digits 0)" "$(digits 9)" > readings
timeout 60 "$PROGRAM" start LONG map < readings > /dev/null || [ $? = 4 ]
printf 'measure B C %s9.9%sE+37\n' "$(digits 0)" "$(digits 0)" > readings
timeout 60 "$PROGRAM" resume LONG < readings > /dev/null
timeout 20 "$PROGRAM" report LONG --all > out
[ "$(awk '/ pass$/ { printf "%s ", $4 }' out)" = '1,000,000 0.5 open ' ]

# All 19,900 pairs leak, and are shown alike. The last is the worst, by its ninth decimal place.
awk 'BEGIN {
  print "continuity 0.5\nisolation 1e6"
  for (i = 0; i < 200; i++) print "pins P" i
}' > map
awk 'BEGIN {
  for (i = 0; i < 200; i++)
    for (j = i + 1; j < 200; j++) print "measure P" i " P" j " +7.12345678" (i < 198 ? 9 : 8) "E+00"
}' | "$PROGRAM" start WIDE map > /dev/null || [ $? = 1 ]
timeout 10 "$PROGRAM" faults WIDE > out
grep -q ': 19,900 pairs, worst P198 P199 7.123457 ohms$' out
timeout 10 "$PROGRAM" report WIDE > out
[ "$(grep -c ' 7.123457 .* fail: 999,992.876543 ohms under the limit$' out)" = 19900 ]
