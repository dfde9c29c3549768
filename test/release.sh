#!/bin/sh
# Releases README.md's first example as a user would, and runs it. A caller proves this package's
# claims again, by stricter rules and without proofs/found/, so this can fail when `stet prove`
# passes here.
set -eu

. tests/helpers/caller.sh

release_program "$PWD" "$(awk '/^```/ { fences += 1; next } fences == 1' README.md)"
out/main > ../printed
printf '%s\n' 'disk' 'a, b' 'c' 'a' 'b, c' | diff - ../printed
