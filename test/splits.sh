#!/bin/sh
# Builds bench/splits.stet and runs it. As a .stet script it wouldn't be optimized, and would take
# over a minute.
set -eu
scratch=$(mktemp -d)
trap 'rm -rf "$scratch"' EXIT

stet build bench/splits.stet -o "$scratch/splits"
"$scratch/splits"
