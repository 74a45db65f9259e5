#!/bin/sh
# Sends the built program's own bytes, which are nothing like a waveform, through it and back.
set -e

head -c 120000 "$PROGRAM" > original
cat original | "$PROGRAM" encode - coded --rate 3200 --scale 0.02 --error 0
cat coded | "$PROGRAM" decode - - | cmp - original
