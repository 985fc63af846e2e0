#!/bin/sh
# Only an optimized build shows what a long run of marks costs.
set -e
stet build checks/runs.stet -o tmp/runs
tmp/runs
