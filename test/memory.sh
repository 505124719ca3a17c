#!/bin/sh
# Compares the memory report with what the store itself holds, in an optimized build. The report
# rests on sizes that are written by hand, and an optimized build may lay a record out differently
# from the tests' build.
set -eu

if ! command -v cc > /dev/null; then
  echo "there's no C compiler" > "$SKIP_FILE"
  exit 0
fi

out=$(mktemp -d)
trap 'rm -rf "$out"' EXIT
stet build test/memory/pages.stet --lib c -o "$out"
cc -O2 -iquote "$out" test/memory/host.c "$out/pages_rt.c" "$out/libpages.a" -pthread -o "$out/host"
"$out/host"
