#!/bin/sh
# The time limit is for the code that users get, and a script's own build is three times as slow.
set -e
stet build test/timed/long_series.stet -o tmp/long_series
tmp/long_series
