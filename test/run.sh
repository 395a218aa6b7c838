#!/bin/sh
# Runs the built program, $PROGRAM, on the sample.
set -eu

sample=$(dirname "$0")/../sample
TZ=UTC "$PROGRAM" --nodes "$sample/nodes.txt" "$sample/jobs.txt" > out
diff "$sample/report.txt" out

# A report that couldn't be written mustn't pass for a whole one.
if [ -w /dev/full ]; then
  code=0
  TZ=UTC "$PROGRAM" --nodes "$sample/nodes.txt" "$sample/jobs.txt" > /dev/full 2> err || code=$?
  [ "$code" = 3 ] || { echo "wrong exit code for lost output: $code"; exit 1; }
fi

"$PROGRAM" --help > out
grep -q usage out
