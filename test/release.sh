#!/bin/sh
# Releases README.md's first example as a user would, and runs it. A caller proves this package's
# claims again, by stricter rules and without proofs/found/, so this can fail when `stet prove`
# passes here.
set -eu

package=$PWD
work=$(mktemp -d)
trap 'rm -rf "$work"' EXIT

cd "$work"
stet new app tool
cd app
stet add "$package" local/stuck
rm -r src/main.tests src/rules.stet test
awk '/^```/ { fences += 1; next } fences == 1' "$package/README.md" > src/main.stet

stet prove
stet release
out/main > ../printed
printf '%s\n' 'disk' 'a, b' 'c' 'a' 'b, c' | diff - ../printed
