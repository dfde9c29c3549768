#!/bin/sh
# Checks that any kind of caller can be released. It takes some minutes, so the gate leaves it out.
# Run it from the project's top after you change a claim or a proof.
set -eu

. tests/helpers/caller.sh
cp -R . "$work/stuck"

# Publishing proves each claim for any importer, but only warns of those that fail.
cd "$work/stuck"
stet publish ../published stuck 1.0 > ../publish.log 2>&1 || { cat ../publish.log; exit 1; }
if grep not-assumed ../publish.log; then exit 1; fi

# Prints a module that uses the package, given a type of id and a value of it.
caller() {
  cat <<END
import local/stuck { Problem, Waiter, analyze }

pub data Job { node: Int, name: Text }

pub fn cancel_count() -> Int fails Problem<$1> {
  analyze<$1>([Waiter { id: $2, waits: :on($2) }]).cancel.size
}
END
}

# Releases and runs a program, given where the package is, a type of id and a value of it.
check_program() {
  main='fn main() { Console.print("{cancel_count()}") }'
  release_program "$1" "$(caller "$2" "$3"; echo; echo "$main")"
  [ "$(out/main)" = 1 ]
}

check_program "$work/stuck" Int 7
check_program "$work/stuck" Job 'Job { node: 1, name: "a" }'
check_program "$work"/published/*.tar Text '"a"'

new_caller "$work/stuck" package empty
{ printf 'pub module\n\n'; caller Text '"a"'; } > app.stet
release_caller
