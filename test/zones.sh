#!/bin/sh
# Runs bench/zones.stet as a user's program would be built. A .stet script isn't optimized, and the
# ten seconds that it allows are for code that is.
set -eu
scratch=$(mktemp -d)
trap 'rm -rf "$scratch"' EXIT

stet build bench/zones.stet -o "$scratch/zones"
"$scratch/zones"
