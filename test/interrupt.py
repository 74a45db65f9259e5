#!/usr/bin/env python3
# Stops each command partway through a save, and checks that it leaves the folder as it was.
import os
import signal
import subprocess
import time

from helpers import OPTIONS, PROGRAM

subprocess.run(
    f'head -c 600000000 /dev/zero | "$PROGRAM" encode - coded {OPTIONS}', shell=True, check=True
)
os.mkdir("folder")
with open("coded", "rb") as file:
    coded = file.read()


def expect_clean_stop(command, stop, older=b"an older file"):
    with open("folder/out", "wb") as file:
        file.write(older)

    # A signal that's ignored here, as under nohup, would be ignored by the program too.
    signal.signal(stop, signal.SIG_DFL)
    arguments = [PROGRAM, *command.split(), "--force"]
    run = subprocess.Popen(arguments, stdin=subprocess.PIPE)
    while os.listdir("folder") == ["out"]:
        assert run.poll() is None, command
        time.sleep(0.01)

    # A terminal signals a whole pipeline, so a recording that's piped in seems to end just then.
    run.send_signal(stop)
    run.stdin.close()
    assert run.wait() == -stop, command
    assert os.listdir("folder") == ["out"], command
    with open("folder/out", "rb") as file:
        assert file.read() == older, command


for stop in [signal.SIGINT, signal.SIGTERM, signal.SIGHUP]:
    expect_clean_stop("demo --out folder/out --minutes 600", stop)
    expect_clean_stop("decode coded folder/out --csv", stop)
    expect_clean_stop(f"encode - folder/out {OPTIONS}", stop, older=coded)

# There's nothing to clean up when the output is a pipe, and closing it ends the run quietly.
pipe = subprocess.PIPE
run = subprocess.Popen([PROGRAM, "decode", "coded", "-"], stdout=pipe, stderr=pipe)
run.stdout.close()
assert run.stderr.read() == b""
assert run.wait() != 0
