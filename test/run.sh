#!/bin/sh
# Drives the built program, $PROGRAM, through real pipes and signals. It runs in an empty folder.
set -eu

# Runs a command, saves what it prints in the files out and err, and checks its exit code.
expect_exit() {
  expected_code=$1
  shift
  code=0
  "$@" > out 2> err || code=$?
  if [ "$code" != "$expected_code" ]; then
    echo "$*: expected exit code $expected_code, but got $code: $(cat err)"
    exit 1
  fi
}

expect_text() {
  grep -qF -- "$2" "$1" || { echo "expected '$2' in $1, but got: $(cat "$1")"; exit 1; }
}

# Starts a session for the serial $1, has it save one measurement, runs any command $3, and sends
# the session the signal $2.
signal_a_session() {
  mkfifo requests replies
  "$PROGRAM" start "$1" map < requests > replies &
  session=$!
  exec 3> requests 4< replies
  echo 'measure A B open' >&3
  while read -r reply <&4 && [ "$reply" != 'next A C' ]; do :; done
  ${3:-}
  kill -s "$2" "$session"
  wait "$session" 2> /dev/null || true
  exec 3>&- 4<&-
  rm requests replies
}

printf 'continuity 0.5\nisolation 1e6\npins A B C\nconnect A C\n' > map

signal_a_session H1 KILL
expect_exit 0 "$PROGRAM" resume
expect_text out 'H1 run 1 is open: resume it at A C'
printf '\357\273\277measure A C 0.82\nmeasure B C open\n' > readings  # It has a byte-order mark.
expect_exit 1 "$PROGRAM" resume H1 < readings
expect_exit 0 "$PROGRAM" report H1
expect_text out 'fail: 0.32 ohms over the limit'

signal_a_session H2 TERM
expect_exit 0 "$PROGRAM" report H2
expect_text out 'H2 run 1: VOID'
expect_text out 'shut down'

# Other accounts can look up finished runs as far as the umask lets them.
mkdir plain
[ "$(ls -ld journal/open | cut -c1-10)" = "$(ls -ld plain | cut -c1-10)" ]

# A serial can't name a file outside the journal, and the journal can be anywhere.
expect_exit 4 "$PROGRAM" --journal elsewhere start ../.. map < /dev/null
expect_exit 0 env HARNESS_JOURNAL=elsewhere "$PROGRAM" list
expect_text out '../..'

# A session leaves alone the journal that its link is pointed at meanwhile.
relink_and_test() {
  ln -sfn second linked
  printf 'measure A B 7\nmeasure A C 9\n' | expect_exit 4 "$PROGRAM" start L map
}

mkdir first second
ln -s first linked
(export HARNESS_JOURNAL=linked; signal_a_session L TERM relink_and_test)
expect_exit 0 "$PROGRAM" --journal first resume
expect_text out 'L run 1 is open: resume it at A C'
expect_exit 0 "$PROGRAM" --journal second resume
expect_text out 'L run 1 is open: resume it at B C'

# A harness of 100 pins has 4,950 pairs. Its tester dies partway through a line.
awk 'BEGIN {
  print "continuity 0.5\nisolation 1e6"
  for (i = 0; i < 100; i++) print "pins P" i
  for (i = 0; i < 50; i++) print "connect P" i " P" i + 50
}' > large_map
awk 'BEGIN {
  for (i = 0; i < 100; i++)
    for (j = i + 1; j < 100; j++) print "measure P" i " P" j " " (j == i + 50 ? "0.1" : "20000000")
}' > readings
{ head -n 99 readings; printf 'measure P1 P2 200'; } > cut_short
expect_exit 4 "$PROGRAM" start H3 large_map < cut_short
tail -n +100 readings > rest
expect_exit 0 "$PROGRAM" resume H3 < rest
expect_exit 0 "$PROGRAM" list --serial H3
expect_text out '4950/4950  pass'

# If every pair fails, the report has a row for each, in map order.
sed 's/ [^ ]*$/ 7/' readings | sort -r > bad_readings
expect_exit 1 "$PROGRAM" start H3 large_map < bad_readings
expect_exit 0 "$PROGRAM" report H3
expect_text out '4,950 of 4,950 pairs, 4,950 failed'
awk '/fail: / { print $1, $2 }' out > reported_pairs
cut -d ' ' -f 2,3 readings | cmp - reported_pairs
[ "$(grep -c 'connected .* fail: 6.5 ohms over the limit$' out)" = 50 ]
[ "$(grep -c 'isolated .* fail: 999,993 ohms under the limit$' out)" = 4900 ]

# A large run whose log loses its end is voided, and what's left of the log is kept.
head -n 4949 bad_readings > all_but_one
expect_exit 4 "$PROGRAM" start H3 large_map < all_but_one
head -c 100000 journal/open/H3.3/log.0 > damaged_log
cp damaged_log journal/open/H3.3/log.0
expect_exit 0 "$PROGRAM" void H3 'log damaged'
expect_exit 0 "$PROGRAM" report H3
expect_text out 'H3 run 3: VOID'
expect_text out 'damaged, and kept in journal/open/H3.3'
expect_exit 4 "$PROGRAM" start H3 large_map < /dev/null
expect_text out 'opened H3 run 4'
cmp damaged_log journal/open/H3.3/log.0
