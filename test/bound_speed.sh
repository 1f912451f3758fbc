#!/bin/sh
exec sh bench/checks/run.sh bound_speed
