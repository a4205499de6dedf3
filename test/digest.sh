#!/bin/sh
# Checks the pulses that the built planner makes, with each width of vector that this machine has.
# Tests in Stet don't run the vector instructions. The digest is from before any tuning.
set -e
folder=$(mktemp -d)
trap 'rm -r "$folder"' EXIT

for flag in "" --no-avx512; do
  stet build checks/digest.stet $flag -o "$folder/digest"
  "$folder/digest" > "$folder/report"
  cat "$folder/report"
  grep -qx '107718051 pulses, with the digest d710c64128e6a3a4' "$folder/report"
done
