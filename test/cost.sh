#!/bin/sh
# A tile that's reported as reduced has to take less work than it does at full resolution. The work
# is counted by `stet eval --cost`, so the answer doesn't depend on the machine or its load.
set -eu

# Takes a call in tests/cost.stet without its last argument, and the number of scenes that it makes.
compare() {
  stet eval tests/cost.stet --cost "$1 each(Resolution.reduced, Resolution.full))" |
    awk -v call="$1" -v scenes="$2" '
      /panic|fails/ { print; bad = 1 }
      / units of work/ {
        work = $0
        sub(/ units of work.*/, "", work)
        sub(/.* /, "", work)
        if (++seen % 2) { reduced = work + 0; name = $0; sub(/: [0-9]+ units.*/, "", name); next }
        if (reduced >= work + 0) { print name ": " reduced " units against " work; bad = 1 }
      }
      END {
        if (seen != 2 * scenes) { print call ") gave " seen + 0 " costs"; bad = 1 }
        exit bad
      }'
}

compare 'post(' 1
