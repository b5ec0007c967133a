#!/bin/sh
# Adds the package to a new program as README.md says, and runs the examples there. The command, the
# code and the expected output all come from README.md, so none of them can go stale.
set -eu

package=$PWD
readme=$package/README.md
program=$(mktemp -d)
trap 'rm -rf "$program"' EXIT

# Takes the example's number, how many times to start it, and the words before its output.
check_example() {
  expected=$(sed -n "s/^$3"' `\([^`]*\)`, and then `\([^`]*\)`.*/\1|\2/p' "$readme" | tr '|' '\n')
  [ -n "$expected" ] || { echo "README.md has no output for example $1" >&2; exit 1; }

  awk -v wanted="$1" '
    /^```$/ { inside = 0 }
    inside { print }
    /^```stet$/ { inside = (++seen == wanted) }
  ' "$readme" > src/main.stet
  stet build src/main.stet --dev -o example
  printed=$(for _ in $(seq "$2"); do ./example; done)
  if [ "$printed" != "$expected" ]; then
    printf 'README.md says:\n%s\nExample %s printed:\n%s\n' "$expected" "$1" "$printed" >&2
    exit 1
  fi
}

name=$(sed -n 's/.*`stet add PATH-TO-THIS-FOLDER \([^`]*\)`.*/\1/p' "$readme")
[ -n "$name" ] || { echo "README.md has no command" >&2; exit 1; }

mkdir "$program/src"
cp package.stet "$program"
cd "$program"
stet add "$package" "$name"
check_example 1 1 'This prints'
check_example 2 2 'Started twice, it prints'
