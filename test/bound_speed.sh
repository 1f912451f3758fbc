#!/bin/sh
# A script in Stet isn't optimized, and these times depend on vector code, so this builds one.
set -e
stet build bench/bound_speed.stet -o tmp/bound_speed
tmp/bound_speed
