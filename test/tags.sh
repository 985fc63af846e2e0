#!/bin/sh
# Only an optimized build shows what a query with a common tag's marks costs.
set -e
stet build checks/tags.stet -o tmp/tags
tmp/tags
