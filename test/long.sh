#!/bin/sh
# Streams a long recording through the built program and back, and counts the samples. It's a day
# long, or as many as DAYS says.
set -e

days=${DAYS:-1}
"$PROGRAM" demo --out ten_minutes
for _ in $(seq $((days * 144))); do cat ten_minutes; done \
  | "$PROGRAM" encode - coded --rate 3200 --scale 0.02 --error 2 > report

grep -q "^Length:   $((days * 24)):00:00.000" report
test "$(wc -c < coded)" -le $((days * 1400000))
test "$("$PROGRAM" decode coded - | wc -c)" -eq $((days * 86400 * 3200 * 6))
test "$("$PROGRAM" decode coded - --from $((days * 86400 - 1)) | wc -c)" -eq $((3200 * 6))
