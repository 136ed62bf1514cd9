#!/bin/sh
# The time limits are for optimized code, so this builds its own program.
set -e
stet build bench/limits.stet -o tmp/limits
tmp/limits
