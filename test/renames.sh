#!/bin/sh
# Renames every entry of a large map twice in an optimized build, and checks each answer.
set -e
mkdir -p tmp
stet build bench/renames.stet -o tmp/renames
tmp/renames 2000000
