#!/usr/bin/env python3
# Checks that a damaged size doesn't make the program read the rest of a long file into memory.
import subprocess

from helpers import OPTIONS, PROGRAM, run

run(f"encode - coded {OPTIONS}", input=bytes(600))
with open("coded", "rb") as file:
    start = bytearray(file.read())

# This is the top byte of the first segment's size, which now says a gigabyte.
start[29] ^= 0x40

pipe = subprocess.PIPE
process = subprocess.Popen([PROGRAM, "moments", "-"], bufsize=0, stdin=pipe, stderr=pipe)
megabytes = 0
try:
    process.stdin.write(start)
    while megabytes < 100:
        process.stdin.write(bytes(1 << 20))
        megabytes += 1
except BrokenPipeError:
    pass

_, message = process.communicate()
assert megabytes < 20, f"it read {megabytes} MB"
assert process.returncode == 1
assert message == b"threephase: the coded file is damaged after 0:00:00.000\n", message
