#!/bin/sh
# Only an optimized build shows what a long run of marks costs.
set -e
stet build bench/runs.stet -o tmp/runs
tmp/runs
