#!/bin/sh
# Builds the benchmark and runs it, which checks stand-ins for five million points.
set -e
mkdir -p tmp
stet build bench/main.stet -o tmp/bench
tmp/bench
