#!/bin/sh
# Streams a long recording through the built program and back, and counts the samples and the
# events. It's a day long, or as many as DAYS says.
set -e

days=${DAYS:-1}
"$PROGRAM" demo --out ten_minutes
for _ in $(seq $((days * 144))); do cat ten_minutes; done \
  | "$PROGRAM" encode - coded --rate 3200 --scale 0.02 --error 2 > report

grep -q "^Length:   $((days * 24)):00:00.000" report
test "$(wc -c < coded)" -le $((days * 1400000))
test "$("$PROGRAM" decode coded - | wc -c)" -eq $((days * 86400 * 3200 * 6))
test "$("$PROGRAM" decode coded - --from $((days * 86400 - 1)) | wc -c)" -eq $((3200 * 6))

# Each ten minutes has the same events, wherever the segments' edges fall in it.
"$PROGRAM" events coded --volts 230 --hz 50 > events
grep -q "^Checked: $((days * 24)):00:00.000" events
for kind_and_count in dip:4 swell:0 outage:1 slow:2 fast:0; do
  found=$(grep -c "  ${kind_and_count%:*}  " events || true)
  test "$found" -eq $((days * 144 * ${kind_and_count#*:}))
done
