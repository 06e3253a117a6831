#!/bin/sh
# Runs the whole benchmark log through an optimized build. The expected checksums and segment counts
# came from the plain version of the map.
set -e
folder=$(mktemp -d)
trap 'rm -rf "$folder"' EXIT
stet build bench/log/main.stet -o "$folder/log"

expect() {
  "$folder/log" 5000000 "$1" > "$folder/printed"
  answers=$(sed 's/.* ms //; s/[^0-9-]//g' "$folder/printed" | paste -s -d ' ')
  if [ "$answers" != "$2" ]; then
    echo "$1: expected $2, but got $answers"
    exit 1
  fi
}

first="304 11246619776917 5533698039703939030 5000000 12499997500000"
expect late "$first 237601920 499830 40561858089544471 3795"
expect swapped "$first 237786783 499830 40561858981424560 3987"
