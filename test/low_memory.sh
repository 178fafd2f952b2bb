#!/bin/sh
# Runs requests that need more memory than the process may use. Their task still has to resume, with
# a value or a failure for every key.
set -e
folder=$(mktemp -d)
trap 'rm -rf "$folder"' EXIT
stet build test/low_memory/main.stet -o "$folder/load"

load() {
  printf '%s MB, %s keys and %s bytes for each request: ' "$1" "$2" "$3"
  STET_MEMORY=$(($1 << 20)) timeout 60 "$folder/load" "$2" "$3" 2> "$folder/log" || {
    tail -n 1 "$folder/log"
    exit 1
  }
}

load 48 10 50000
