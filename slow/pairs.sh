#!/bin/sh
# The jobs of bench/pairs.stet that would take test/pairs.sh past a minute. Run it from the top.
set -e
mkdir -p tmp
stet build bench/pairs.stet -o tmp/slow_pairs

check() {
  answer=$(tmp/slow_pairs "$1")
  [ "$answer" = "$2" ] || { echo "$1 gave: $answer"; exit 1; }
}

check periods "[5ms] give 0.0915960040, of 21"
check fingerprint_unnoted "0.1625353816 after 0, 0.1051850907 after 0, in all [5000, 0, 0]"

for job in any_echoes any_fingerprint any_periods; do tmp/slow_pairs $job 40 > /dev/null; done
