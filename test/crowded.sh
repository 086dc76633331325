#!/bin/sh
# Checks that the crowded inbox's pictures haven't changed.
set -eu

stet build bench/crowded.stet -o tmp/crowded
checksum=$(tmp/crowded)
if [ "$checksum" != 13812824808070585693 ]; then
  echo "the checksum is now $checksum" >&2
  exit 1
fi
