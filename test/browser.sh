#!/bin/sh
# Checks README.md's depths in both kinds of build for the browser, whose stacks are small.
set -e
for kind in --js --wasm; do
  for file in stack depth values; do
    stet test "tests/$file.tests" "$kind"
  done
done
