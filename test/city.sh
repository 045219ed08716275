#!/bin/sh
# Runs the optimized demo, which compares each of its frames with a stable comparison sort.
set -e

stet build demo/main.stet -o tmp/city
report=$(timeout 60 tmp/city)
echo "$report"
echo "$report" | grep -q '^300 frames matched'
echo "$report" | grep -q 'draw calls  *100,[0-9][0-9][0-9]$'
echo "$report" | grep -q 'passes, out of 8  *7$'
echo "$report" | grep -q 'batches  *13,[23][0-9][0-9]$'
