#!/bin/sh
# The limits are for optimized code, and a script in Stet would be built without optimizing.
set -e
stet build timed/many_fields.stet -o tmp/many_fields
tmp/many_fields
