#!/bin/sh
# Plans made-up days of a real size and larger with the built program, and audits what it prints.
set -e
here=$(dirname "$0")

# plan EXIT_CODE SIDE ZONES DOORS PARCELS [OPTION...]
plan() {
  expected_code=$1
  awk -v side="$2" -v zones="$3" -v doors="$4" -v parcels="$5" -v seed=2 -f "$here/city.awk"
  shift 5
  code=0
  "$PROGRAM" . parcels.csv --depot Depot --capacity 70 "$@" > plan || code=$?
  head -n 2 plan
  [ "$code" = "$expected_code" ] || { echo "expected exit code $expected_code, not $code"; exit 1; }
  awk -v capacity=70 -v away=30 -f "$here/audit.awk" zones.csv parcels.csv plan
}

# A long day. All 250 parcels only fit if the search does its job: its first draft has about 160.
plan 0 16 60 120 250 --start 07:00 --end 19:00

# The same day gets the same plan.
mv plan first
plan 0 16 60 120 250 --start 07:00 --end 19:00
cmp first plan

# A few mailrooms, with many reloads.
plan 0 6 10 5 800 --start 06:00 --end 20:00

# A whole city of 120,000 places, and far more parcels than one driver can take.
plan 1 200 2000 1000 5000
