#!/bin/sh
# The limits are for optimized code, and a script in Stet would be built without optimizing.
set -e
stet build timed/state_numbers.stet -o tmp/state_numbers
tmp/state_numbers
