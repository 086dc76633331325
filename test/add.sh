#!/bin/sh
# Adds the package to a new, empty tool and runs the README's examples there, as a new user does.
# `stet add` leaves proofs/found/ behind, so it can reject what `stet prove` accepts here.
# If it's given a folder, it makes the tool there and leaves it.
set -eu

package=$PWD
work=$(mktemp -d)
trap 'rm -rf "$work"' EXIT
tool=${1:-$work/tool}

fail() {
  echo "$1" >&2
  exit 1
}

stet new "$tool" tool empty >/dev/null
cd "$tool"

said=$(stet add "$package" local/sharptext 2>&1) || fail "add exited with $?: $said"
[ "$(echo "$said" | tail -n 1)" = "add: passed." ] || fail "add didn't pass: $said"
if echo "$said" | grep -iE 'unproved|not proved|not ready|may not terminate'; then
  fail "add speaks of something that isn't proved"
fi

# Runs the example whose fence is labeled $1, which should print $2.
run_example() {
  sed -n "/^\`\`\`$1\$/,/^\`\`\`\$/p" "$package/README.md" | grep -v '^```' >src/main.stet
  stet build
  printed=$(tmp/main)
  [ "$printed" = "$2" ] || fail "the example printed: $printed"
}

run_example stet "30 stripes wide
156 73 156"
run_example "stet runs" "[0, 30] 48
255 73 156"
