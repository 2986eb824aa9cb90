#!/bin/sh
# Runs the built program on the course in example/, and compares its report with README.md's.
set -eu
project=$(dirname "$0")/..

code=0
"$PROGRAM" "$project/example" > report || code=$?
[ "$code" = 1 ] || { echo "expected exit code 1, but got $code"; exit 1; }
sed -n '/^Week 1: /,/^Taught words: /p' "$project/README.md" | diff - report

# A report that can't be written is trouble, and not a finding.
if [ -c /dev/full ]; then
  code=0
  "$PROGRAM" "$project/example" > /dev/full 2> errors || code=$?
  [ "$code" = 2 ] || { echo "expected exit code 2 for a full disk, but got $code"; exit 1; }
fi
