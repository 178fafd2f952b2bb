#!/bin/sh
# Runs tasks that share one large answer, in a process that has no room for a copy for each of them.
set -e
folder=$(mktemp -d)
trap 'rm -rf "$folder"' EXIT
stet build test/shared_value/main.stet -o "$folder/share"

share() {
  echo "$1 MB, $2:"
  STET_MEMORY=$(($1 << 20)) timeout 120 "$folder/share" "$2" 2> "$folder/log" || {
    echo "exit code $?"
    tail -n 20 "$folder/log"
    exit 1
  }
}

share 512 sizes
share 256 keep
