#!/bin/sh
exec sh bench/checks/run.sh site_order
