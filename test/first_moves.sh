#!/bin/sh
exec sh bench/checks/run.sh first_moves
