#!/bin/sh
# Runs test/short_of_memory.py with fields of up to 1 MiB, some of which wait 30 s for memory. Run
# `stet build` first.
top=$(cd "$(dirname "$0")/.." && pwd)
folder=$(mktemp -d)
trap 'rm -rf "$folder"' EXIT
cd "$folder" &&
  MAX_FIELD=1048576 PROGRAM="$top/tmp/main" PORT="${PORT:-9000}" "$top/test/short_of_memory.py"
