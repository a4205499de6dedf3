#!/bin/sh
# Pauses, resumes, cancels and takes moves back with the built planner, which brakes with vector code
# of its own. Each width of vector that this machine has must pass the gantry, in the same time.
set -e
folder=$(mktemp -d)
trap 'rm -r "$folder"' EXIT

for flag in "" --no-avx512; do
  stet build checks/interrupted.stet $flag -o "$folder/interrupted"
  "$folder/interrupted" > "$folder/report$flag"
  cat "$folder/report$flag"
done

cmp "$folder/report" "$folder/report--no-avx512"
grep -Eq '^[0-9]{7} pulses in [0-9]+ ticks, with no faults$' "$folder/report"
grep -qx 'the longest stop ends at (999999998, 999999998)' "$folder/report"
