#!/bin/sh
# Adds the package to a new program, as a user would, and runs the README's example there.
#
# The program's own `stet prove` has to pass too. A `proved require` on a `pub` function, even in a
# private module, would have every importer prove most of this package again, so use `internal`.
set -eu
package=$PWD
scratch=$(mktemp -d)
trap 'rm -rf "$scratch"' EXIT

# Prints the README's block of code in the given language.
block() { awk -v fence="\`\`\`$1" '/^```/ { on = ($0 == fence); next } on' "$package/README.md"; }

cd "$scratch"
stet new app tool empty
cd app
stet add "$package" local/carryover
rm -f src/main.tests
block stet > src/main.stet
stet prove --time-limit 30
stet run src/main.stet > ../printed
block text | diff - ../printed
