# Makes callers of the package as a user would, for test/release.sh and slow/callers.sh. Source it
# from the project's top. It makes the folder $work, which is removed when the script ends.

work=$(mktemp -d)
trap 'rm -rf "$work"' EXIT

# Creates a project and enters it, given where the package is and the starter's words.
new_caller() {
  source=$1
  shift
  cd "$(mktemp -d "$work/XXXXXX")"
  stet new app "$@"
  cd app
  stet add "$source" local/stuck
}

# It proves first, since a release searches longer and could pass where a user's `stet prove` fails.
release_caller() {
  stet prove
  stet release
}

# Releases a program as out/main, given where the package is and the text of its main file.
release_program() {
  new_caller "$1" tool
  rm -r src/main.tests src/rules.stet test
  printf '%s\n' "$2" > src/main.stet
  release_caller
}
