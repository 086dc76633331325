#!/bin/sh
# Checks that the crowded inbox's pictures haven't changed.
set -eu

stet build bench/crowded.stet -o tmp/crowded

# Subjects of one run each are the plain lines.
for runs in "" 1; do
  checksum=$(tmp/crowded $runs)
  if [ "$checksum" != 10857950692456770165 ]; then
    echo "the checksum of \`crowded $runs\` is now $checksum" >&2
    exit 1
  fi
done
