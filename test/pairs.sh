#!/bin/sh
# Times jobs against other ways to get their answers. The answers here are the owner's.
# slow/pairs.sh has more.
set -e
mkdir -p tmp
stet build bench/pairs.stet -o tmp/test_pairs

check() {
  answer=$(tmp/test_pairs "$1")
  [ "$answer" = "$2" ] || { echo "$1 gave: $answer"; exit 1; }
}

check balanced_echoes "0.0255153537 after 254 none, 0.0036017040 after 1650 none"
check spoiled_echoes "0.0348722532 after 215 none, 0.0386853836 after 1368 none"
check fingerprint "0.1625353816 after 0, 0.1051850907 after 1, in all [386, 4614, 0]"
check spoiled_periods "[15ms] give 0.0117445051, of 101"
check first_readout "[5ms] give 0.1564886162, of 1"

# These are drawn at random, with other counts, tissues, fields and tolerances.
tmp/test_pairs any_echoes 6 > /dev/null
tmp/test_pairs any_fingerprint 6 > /dev/null
tmp/test_pairs any_periods 6 > /dev/null
