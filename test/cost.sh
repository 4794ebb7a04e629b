#!/bin/sh
# A reduced tile that reports the whole saving of 75% has to take less work than it does at full
# resolution. One that reports none may take up to a quarter more, and the rest are in proportion.
# The work is counted by `stet eval --cost`, so it doesn't depend on the machine or its load.
#
# Enlarging a tile and finding its puffs' rims aren't free. So a tile with only a few puffs, some of
# which are enlarged, can take more than this. So can one at the rim of a whiteout, or one with many
# flakes among a few enlarged puffs (rule 8 in NOTES.md).
set -eu

seeds=1000
flaky_seeds=300

calls() {
  for name in post veil veiled_slope wisp plume_behind_post plume_behind_rail plume_by_corner; do
    printf '%s\n' "$name(:reduced)" "$name(:full)"
  done
  for seed in $(seq $seeds); do
    printf '%s\n' "any_tile($seed, :reduced)" "any_tile($seed, :full)"
  done
  for seed in $(seq $flaky_seeds); do
    printf '%s\n' "any_tile($seed, :reduced, 10)" "any_tile($seed, :full, 10)"
  done
}

# Each call prints "CALL => SAVING", and then "cost: N units of work".
calls | stet eval tests/cost.stet --cost | awk -v expected=$((14 + 2 * seeds + 2 * flaky_seeds)) '
  / => / {
    if ($0 !~ /\) => 0(\.[0-9]+)?$/) { print; bad = 1 }
    if (seen % 2 == 0) { call = $0; allowed = 1 + 0.25 * (1 - $NF / 0.75) }
  }
  $1 == "cost:" {
    if (++seen % 2) reduced = $2
    else if (reduced >= allowed * $2) {
      print call ", but took " reduced " units against " $2
      bad = 1
    }
  }
  END {
    if (seen != expected) { print "expected " expected " costs, and got " seen + 0; bad = 1 }
    exit bad
  }'
