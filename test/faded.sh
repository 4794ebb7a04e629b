#!/bin/sh
# Faded snow has to be as quick as snow that shows. That's timed in an optimized build, since a
# development build is far slower for other reasons.
set -eu

folder=$(mktemp -d)
trap 'rm -rf "$folder"' EXIT
stet build bench/faded.stet -o "$folder/faded"
"$folder/faded"
