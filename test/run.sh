#!/bin/sh
# Runs the built program, $PROGRAM, on the sample.
set -eu

sample=$(dirname "$0")/../sample
TZ=UTC "$PROGRAM" --nodes "$sample/nodes.txt" "$sample/jobs.txt" > out
diff "$sample/report.txt" out

"$PROGRAM" --help > out
grep -q usage out
