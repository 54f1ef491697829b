#!/bin/sh
# The limits are for optimized code, and a script in Stet would be built without optimizing.
set -e
stet build timed/rule_order.stet -o tmp/rule_order
tmp/rule_order
