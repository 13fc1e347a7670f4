#!/bin/sh
# Runs the scripts that are named, or else each Python script here. Run `stet build` first.
top=$(cd "$(dirname "$0")/.." && pwd)
[ $# -gt 0 ] || set -- "$top"/slow/*.py
folder=$(mktemp -d)
trap 'rm -rf "$folder"' EXIT
for script; do
  script=$(realpath "$script")
  (cd "$folder" && PYTHONPATH="$top/test" PROGRAM="$top/tmp/main" PORT="${PORT:-9000}" "$script") ||
    exit
done
