#!/bin/sh
# Sends a million holes in each of the benchmark's shapes, which panics if the wrong tree arrives.
# That takes about twenty seconds. Work that grew faster than the tree would take hours.
set -e
folder=$(mktemp -d)
trap 'rm -rf "$folder"' EXIT
stet build bench/main.stet -o "$folder/bench"
timeout 120 "$folder/bench"
