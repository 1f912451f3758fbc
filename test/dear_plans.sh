#!/bin/sh
# A script in Stet isn't optimized, and these problems are too large for that, so this builds one.
set -e
stet build bench/dear_plans.stet -o tmp/dear_plans
tmp/dear_plans
