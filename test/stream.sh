#!/bin/sh
# Feeds several sessions of the built program, $PROGRAM, from one real pipe and from one real file.
# It runs in an empty folder.
set -eu

# Starts each serial in turn, and then copies what's left of the input to the file rest.
start_each() {
  for serial in "$@"; do
    "$PROGRAM" start "$serial" map >> replies && printf '0 ' || printf '%s ' $?
  done
  cat > rest
}

# The serials after $1 have to take just the file readings, refuse nothing, and exit with the codes
# in $1.
expect_codes() {
  expected=$1
  shift
  { cat readings; echo 'for the next reader'; } > stream
  for source in pipe file; do
    rm -rf journal replies
    case $source in
      pipe) codes=$(cat stream | start_each "$@") ;;
      file) codes=$(start_each "$@" < stream) ;;
    esac

    if [ "$codes" != "$expected " ] || [ "$(cat rest)" != 'for the next reader' ]; then
      echo "from a $source, expected $expected, but got $codes and left: $(head -n 3 rest)"
      exit 1
    fi

    if grep refused replies; then exit 1; fi
  done
}

harness() { printf 'measure A B %s\nmeasure A C 0.1\nmeasure B C open\n' "$1"; }
printf 'continuity 0.5\nisolation 1e6\npins A B C\nconnect A C\n' > map

{ harness open; harness 0.01; harness open; } > readings
expect_codes '0 1 0' H1 H2 H3

{ echo 'void pulled'; harness open; } > readings
expect_codes '3 0' H1 H2

# Three harnesses of 20 pins are more than one buffer. The second begins with a dead short.
awk 'BEGIN {
  print "continuity 0.5\nisolation 1e6"
  for (i = 0; i < 20; i++) print "pins P" i
}' > map
awk 'BEGIN {
  for (h = 1; h <= 3; h++)
    for (i = 0; i < 20; i++)
      for (j = i + 1; j < 20; j++) print "measure P" i " P" j " " (h == 2 && j == 1 ? 0 : "open")
}' > readings
expect_codes '0 1 0' H1 H2 H3
