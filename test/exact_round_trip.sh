#!/bin/sh
# Sends the built program's own bytes, which are nothing like a waveform, through it and back.
set -e

for size in 120000 120005; do
  head -c $size "$PROGRAM" > original
  cat original | "$PROGRAM" encode - coded --rate 3200 --scale 0.02 --error 0 --force
  cat coded | "$PROGRAM" decode - - | cmp - original
done
