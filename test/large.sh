#!/bin/sh
set -eu
# Runs 2,000 specimens through 10 steps, which is months of work for a real lab.
. "$(dirname "$0")/helpers.sh"

echo specimen,steps > plans.csv
seq 2000 | sed 's/.*/core-&,100 150 200 250 300 350 400 450 500 550/' >> plans.csv

start_bench --capacity 48 --load-seconds 0
expect_exit 0 plans.csv
[ "$(grep -c ',measured$' out)" = 18000 ]
[ "$(grep -c ',550,.*,complete$' out)" = 2000 ]

# Each step needs 42 loads, and the bench spoils one.
[ "$(grep -c '^oven: the load' err)" = 421 ]
