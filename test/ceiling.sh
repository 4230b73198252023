#!/bin/sh
# Counts 5 million long keys under a ceiling, and checks the peak of the real process.
set -e
mkdir -p tmp
stet build bench/ceiling.stet -o tmp/ceiling
tmp/ceiling spill
