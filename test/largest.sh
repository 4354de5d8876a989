#!/bin/sh
# Runs the largest reports. A .stet script wouldn't be optimized, and this one has a time limit.
set -e
mkdir -p tmp
stet build bench/largest.stet -o tmp/largest
tmp/largest
