#!/bin/sh
# Memory is only laid out as it ships in an optimized build, so this makes one.
set -e
mkdir -p tmp
stet build tests/programs/memory.stet -o tmp/memory
tmp/memory
