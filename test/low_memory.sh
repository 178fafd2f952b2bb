#!/bin/sh
# Runs requests that need more memory than the process may use. Their task still has to resume, with
# a value or a failure for every key.
set -e
folder=$(mktemp -d)
trap 'rm -rf "$folder"' EXIT
stet build test/low_memory/main.stet -o "$folder/load"

load() {
  printf '%s MB, %s keys and %s bytes for each request, %s at once: ' "$1" "$2" "$3" "${4:-all}"
  STET_MEMORY=$(($1 << 20)) timeout 60 "$folder/load" "$2" "$3" $4 2> "$folder/log" || {
    tail -n 1 "$folder/log"
    exit 1
  }
}

# Which step runs out first depends on the sizes and on timing, so this tries many.
for megabytes in 48 64; do
  for max_batch in 1 10 1000; do
    for bytes_per_key in 5000 10000 20000; do
      load $megabytes $max_batch $((max_batch * bytes_per_key))
    done
  done
done

# Paced, where only some of the requests fit at once, and where none does.
load 48 100 4000000 20
load 48 1000 100000000 1
