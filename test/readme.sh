#!/bin/sh
# Adds the package to a new program as README.md says, and runs the example there. The command, the
# code and the expected output all come from README.md, so none of them can go stale.
set -eu

package=$PWD
program=$(mktemp -d)
trap 'rm -rf "$program"' EXIT

name=$(sed -n 's/.*`stet add PATH-TO-THIS-FOLDER \([^`]*\)`.*/\1/p' README.md)
expected=$(sed -n 's/^This prints `\([^`]*\)`, and then `\([^`]*\)`.*/\1|\2/p' README.md | tr '|' '\n')
[ -n "$name" ] && [ -n "$expected" ] || { echo "README.md has no command or no output" >&2; exit 1; }

mkdir "$program/src"
cp package.stet "$program"
sed -n '/^```stet$/,/^```$/p' README.md | sed '/^```/d' > "$program/src/main.stet"

cd "$program"
stet add "$package" "$name"
stet build src/main.stet --dev -o example
printed=$(./example)
if [ "$printed" != "$expected" ]; then
  printf 'README.md says:\n%s\nThe example printed:\n%s\n' "$expected" "$printed" >&2
  exit 1
fi
