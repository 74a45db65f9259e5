"""What the Python scripts share. It isn't a test itself."""
import array
import math
import os
import random
import subprocess
from dataclasses import dataclass

PROGRAM = os.environ["PROGRAM"]

# The logger's settings, and the options that code its recordings at an error of 2 V.
RATE = 3200
SCALE = 0.02
OPTIONS = f"--rate {RATE} --scale {SCALE} --error 2"


def run_bytes(command, input=None):
    """Runs the built program, which has to succeed, and returns what it printed."""
    return subprocess.check_output([PROGRAM, *command.split()], input=input)


def run(command, input=None):
    return run_bytes(command, input).decode()


@dataclass
class Running:
    """How a generator runs at one time. `volts` has each wire's RMS, and `noise` is in volts."""

    volts: list
    hertz: float = 50
    noise: float = 0


def record(frames, running_at):
    """Returns a made-up recording. `running_at` is given each frame's time in seconds."""
    samples, turns, rng = array.array("h"), 0, random.Random(1)
    for frame in range(frames):
        running = running_at(frame / RATE)
        for wire, rms in enumerate(running.volts):
            wave = rms * math.sqrt(2) * math.sin(math.tau * (turns - wire / 3))
            noise = rng.gauss(0, running.noise) if running.noise else 0
            samples.append(round((wave + noise) / SCALE))
        turns += running.hertz / RATE

    return samples.tobytes()
