#!/bin/sh
exec sh bench/checks/run.sh dear_plans
