#!/bin/sh
# Builds one of the checks in this folder, and runs it. A script in Stet isn't optimized, and the
# checks need to be: they time the code that users get, or plan large problems.
set -e
stet build "bench/checks/$1.stet" -o "tmp/$1"
"tmp/$1"
