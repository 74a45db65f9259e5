#!/usr/bin/env python3
# Checks that a damaged size doesn't make the program read the rest of a long file into memory.
import os
import subprocess

program = os.environ["PROGRAM"]
options = "--rate 3200 --scale 0.02 --error 2".split()
subprocess.run([program, "encode", "-", "coded", *options], input=bytes(600), check=True)
with open("coded", "rb") as file:
    start = bytearray(file.read())

# This is the top byte of the first segment's size, which now says a gigabyte.
start[29] ^= 0x40

pipe = subprocess.PIPE
run = subprocess.Popen([program, "moments", "-"], bufsize=0, stdin=pipe, stderr=pipe)
megabytes = 0
try:
    run.stdin.write(start)
    while megabytes < 100:
        run.stdin.write(bytes(1 << 20))
        megabytes += 1
except BrokenPipeError:
    pass

_, message = run.communicate()
assert megabytes < 20, f"it read {megabytes} MB"
assert run.returncode == 1
assert message == b"threephase: the coded file is damaged after 0:00:00.000\n", message
