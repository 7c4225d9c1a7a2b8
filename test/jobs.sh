#!/bin/sh
# Runs the benchmark's jobs at full size, on real threads and vectors. The answers are those of the
# first version of the package, which played every event of every sequence.
set -e
mkdir -p tmp
stet build bench/jobs.stet -o tmp/test_jobs

check() {
  answer=$(tmp/test_jobs "$1")
  [ "$answer" = "$2" ] || { echo "$1 gave: $answer"; exit 1; }
}

tally="Tally { invalid: 102652, too_long: 76050, too_much_energy: 0, no_readout: 0, compared: 880148 }"
check dictionary "mean signal 0.08382330840"
check echoes "mean signal 0.02546372969, steady after 1 never 2 never"
check search_ideal "[340ms, 6ms, 9.35s] give 0.1453314323, $tally"
check search_spots "[340ms, 6ms, 9.35s] give 0.1254272990, $tally"

# This answer is from a separate, plain calculation of every combination.
check search_averages "12 runs of [340ms, 6ms, 6.25s] give 0.5009549834"

# These answers are from the formula for saturation recovery.
check search_ties "[600ms, 0s] give 0.0399631518, of 1000000"
check search_rise "[1ms, 20.722s] give 0.9980019977, of 960128"

# These answers are the owner's.
last="0.0713619435 0.0667327046 0.2591874527"
check gradient_dictionary "$last, and alone $last"
check gradient_scan "0.0876531764 0.1744821641, steady after 215 1650"
check crushed_echo "0.4088704111"
