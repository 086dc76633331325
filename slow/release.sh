#!/bin/sh
# Goes from adding the package to releasing a program with it, as if on a new machine. The cache
# starts empty, so no earlier proof can help. Run this from the package's folder.
set -eu

work=$(mktemp -d)
trap 'rm -rf "$work"' EXIT
export STET_CACHE="$work/cache"

test/add.sh "$work/tool"
cd "$work/tool"
stet prove
stet prove deps
stet release

# test/add.sh has checked what tmp/main prints.
tmp/main >"$work/built"
out/main >"$work/released"
diff "$work/built" "$work/released"
