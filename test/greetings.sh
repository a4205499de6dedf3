#!/bin/sh
# Ices thousands of greetings with the built planner, and has the gantry check every pulse.
set -e
folder=$(mktemp -d)
trap 'rm -r "$folder"' EXIT

stet build bench/main.stet -o "$folder/bench"
"$folder/bench" > "$folder/report"
cat "$folder/report"
grep -Eq '^3000 greetings: [0-9]{2},[0-9]{3},[0-9]{3} steps' "$folder/report"
grep -q 'with no faults$' "$folder/report"
