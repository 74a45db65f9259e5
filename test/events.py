#!/usr/bin/env python3
# Lists the events in the demo's ten minutes.
import os
import subprocess


def run(command):
    return subprocess.check_output([os.environ["PROGRAM"], *command.split()], text=True)


run("demo --out village.raw")
run("encode village.raw village.3pw --rate 3200 --scale 0.02 --error 2")

# These are README.md's examples.
listed = run("events village.3pw --volts 230 --hz 50")
assert listed == """\
Checked: 0:10:00.000, with a speed for 0:09:34.000
Dip:     4, 0:00:14.541 in all, worst 16.2 V
Swell:   none
Outage:  1, 0:00:26.200 in all, worst 0.0 V
Slow:    2, 0:00:14.000 in all, worst 17.4 Hz
Fast:    none

      Start       Lasted  Kind    Wires  Worst    Sure
0:00:59.990  0:00:00.820  dip     ABC    169.5 V  yes
0:02:30.290  0:00:00.470  dip     B      35.7 V   yes
0:06:00.000  0:00:07.000  slow    -      17.5 Hz  -
0:06:00.460  0:00:06.590  dip     ABC    16.3 V   yes
0:06:06.880  0:00:26.200  outage  ABC    0.0 V    yes
0:06:33.000  0:00:07.000  slow    -      17.4 Hz  -
0:06:33.010  0:00:06.660  dip     ABC    16.2 V   yes
""", listed

span = "--from 1:00.255 --to 2:30.5"
listed = run(f"events village.3pw --volts 230 --hz 50 --low 195.5 --slow 49.2 {span} --csv")
assert listed == """\
start,lasted,kind,wires,worst,sure
60.260,0.220,dip,ABC,188.1,yes
61.000,2.000,slow,-,48.4,-
150.290,0.210,dip,B,35.7,yes
""", listed
