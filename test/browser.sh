#!/bin/sh
# Checks README.md's depths in both kinds of build for the browser, whose stacks are small.
set -e
for kind in --js --wasm; do
  # This leaves out the depth that only a native program has room for.
  stet test tests/stack.tests --only browser "$kind"
  for file in depth values; do
    stet test "tests/$file.tests" "$kind"
  done
done
