#!/bin/sh
# Builds with optimization, so that the check runs the vector code that a caller gets.
set -e
stet build checks/large.stet -o tmp/large
tmp/large
