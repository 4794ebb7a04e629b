#!/bin/sh
# A tile that's reported as reduced has to take less work than it does at full resolution. The work
# is counted by `stet eval --cost`, so the answer doesn't depend on the machine or its load.
set -eu

seeds=1000

calls() {
  printf '%s\n' 'post(:reduced)' 'post(:full)'
  for seed in $(seq $seeds); do
    printf '%s\n' "any_tile($seed, :reduced)" "any_tile($seed, :full)"
  done
}

# Each call prints "CALL => ok", and then "cost: N units of work".
calls | stet eval tests/cost.stet --cost | awk -v expected=$((2 + 2 * seeds)) '
  / => / {
    if ($NF != "ok") { print; bad = 1 }
    if (seen % 2 == 0) call = $0
  }
  $1 == "cost:" {
    if (++seen % 2) reduced = $2
    else if (reduced >= $2) { print call ", but took " reduced " units against " $2; bad = 1 }
  }
  END {
    if (seen != expected) { print "expected " expected " costs, and got " seen + 0; bad = 1 }
    exit bad
  }'
