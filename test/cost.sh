#!/bin/sh
# Each of these tiles has to take less work reduced than it does at full resolution. The work is
# counted by `stet eval --cost`, so the answer doesn't depend on the machine or its load.
#
# Enlarging a tile and finding its puffs' rims aren't free. So past these seeds, about one tile in
# 3,000 takes up to a sixth more, if it's whited out at once or its puffs are small and opaque.
set -eu

seeds=1000

calls() {
  printf '%s\n' 'post(:reduced)' 'post(:full)' 'veil(:reduced)' 'veil(:full)'
  for seed in $(seq $seeds); do
    printf '%s\n' "any_tile($seed, :reduced)" "any_tile($seed, :full)"
  done
}

# Each call prints "CALL => ok", and then "cost: N units of work".
calls | stet eval tests/cost.stet --cost | awk -v expected=$((4 + 2 * seeds)) '
  / => / {
    if ($NF != "ok") { print; bad = 1 }
    if (seen % 2 == 0) call = $0
  }
  $1 == "cost:" {
    if (++seen % 2) reduced = $2
    else if (reduced >= $2) { print call ", but took " reduced " units against " $2; bad = 1 }
  }
  END {
    if (seen != expected) { print "expected " expected " costs, and got " seen + 0; bad = 1 }
    exit bad
  }'
