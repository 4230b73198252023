#!/bin/sh
# Fills maps with keys that have spare capacity, and checks the peak of the real process.
set -e
mkdir -p tmp
stet build tests/programs/cut_keys.stet -o tmp/cut_keys
tmp/cut_keys pairs
tmp/cut_keys lists
for way in put put_or_hand_back get_or_insert rename; do
  tmp/cut_keys nested $way
done
