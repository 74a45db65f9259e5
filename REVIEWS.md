# Reviews

## 2027-01-08, at 9898a50
Two bugs, both seen only at rates under 1,024. They cost bytes and spoil the list of moments. No
run restored a sample outside the error, lost data or crashed.

**Tried,** on the built program:
- 6,000 hostile recordings (clipped, reversed, dead wires, phase jumps, rates from 8 to 2^32 - 1)
  through all four commands, for crashes and sizes. A tenth were also compared sample by sample.
- About 20,000 steady and faulted recordings, for their cost. 1,000 runs of changing speed, and dips,
  jumps and miswiring at a steady 50 Hz, against the true speed.
- About 2,000 cut, flipped or shortened coded files, and `--to` the time in each message.
- Links, pipes into itself, closed and full streams, two runs to one name, a kill, `nohup`, Ctrl-C
  on a pipeline, sizes around a batch of segments, and the edges of times, `--hz` and `--margin`.

### Bug 1: after a short fault, healthy running costs 1.8 KB a second for minutes
This makes 250 s of a healthy, balanced generator with no noise, and one fault of 0.3 s:

    import struct, sys
    from math import pi, sin
    for i in range(250_000):
        fault = 1056 <= i < 1356
        for w, offset in enumerate([2500, -750, 1500]):
            a = 2 * pi * (50 * i / 1000 - w / 3)
            v = sin(a) + (0.02 * sin(3 * a) + 0.03 * sin(5 * a)) * (10 if fault else 1)
            v = 16263 * v * (0.3 if fault and w == 1 else 1) + (offset if fault else 0)
            sys.stdout.buffer.write(struct.pack("<h", round(v)))

Pipe it into `threephase encode - a.3pw --rate 1000 --scale 0.02 --error 2`.

**Right:** a few KB, with the fault at the top of the list, or a second just after it. Steady running
costs almost nothing (SPEC.md, and rule 4 in NOTES.md). README.md allows ripples to linger only "for
a few seconds", at up to 15 KB. The same fault 56 ms earlier takes 7,551 bytes.

**Seen:** 432,758 bytes. All ten rows are healthy seconds, from 0:00:11 to 0:04:06, and the fault
isn't listed. Each shows an imbalance of 5.9 V, though there's none:

           Time  Bytes  Hz    Volts  Imbalance  Recorded
    0:00:11.520  1,844  50.0  230.7  5.9        corrections
    0:02:11.200  1,835  50.0  230.7  5.9        corrections

Of 400 such faults at random times, with 0.2 V of noise, 11 were still costly 20 s later at a rate of
1,000, and 13 at 800. None was at 1,024, 1,600, 2,000, 3,200, 4,000 or 8,000. `events` lists this
fault correctly.

### Bug 2: steady running with a dead wire and small probe offsets costs 90 to 600 times too much
This makes ten unchanging minutes, with wire C dead and offsets of 10, -3 and 6 V:

    import struct, sys
    from math import pi, sin
    for i in range(600_000):
        for w, (peak, offset) in enumerate([(16263, 500), (16263, -150), (0, 300)]):
            a = 2 * pi * (50 * i / 1000 - w / 3)
            v = peak * (sin(a) + 0.02 * sin(3 * a) + 0.03 * sin(5 * a)) + offset
            sys.stdout.buffer.write(struct.pack("<h", round(v)))

Encode it as above.

**Right:** under 10 KB, by rule 4. NOTES.md allows a very lopsided wheel up to 3 KB a segment, and
this has three. It takes 527 bytes without the offsets, and 570 at a rate of 1,024.

**Seen:** 47,436 bytes, and the list shows seconds in which nothing happened (0:00:48, 0:00:24,
0:00:08) at over 900 bytes each. Five like it, with wire B dead, a 1% seventh harmonic and 0.2 V of
noise, took 142 to 341 KB.

### For the owner to decide
These are documented or deliberate, but could hurt a user. Each was tried, except the last.
1. **A margin under the file's error isn't used,** though the ticket says that it is (NOTES.md's open
   question). Five seconds at 210 V, with `--margin 1`, are a dip in a file coded at 4 V and nothing
   in one coded at 0.5 V, which is just what the ticket complains of. The run exits with 0, and
   only standard error says so, so a saved CSV doesn't show it.
2. **A certain collapse can be listed only as "maybe".** Ten seconds at 22 V, coded at 2 V, give "Dip:
   none" and one outage, "maybe", though the supply was surely 185 V under `--low`. With `--margin
   23` or more, even the demo's outage at 0.0 V is "maybe". Reading only the "yes" rows misses them.
3. **A reading that isn't a whole cycle gives sure dips and swells on a steady 230 V.** At 14 Hz with
   `--hz 50`, it lists a dip to 152.8 V and a swell to 287.1 V, both "yes". At 10 Hz it's 113.7 and
   304.6 V, with "Slow: none", since the wheel isn't tracked. A runaway to 90 Hz at a rate of 200 gives
   51.0 and 323.2 V.
4. **Ripples above half the rate are costly.** Ten steady minutes at 60 Hz and a rate of 800, with a 1%
   seventh harmonic, take 276 KB. Only NOTES.md warns of it.
5. **One bad bit loses all that follows it.** With byte 40 of the demo's file flipped, not even
   `--from 9:00` works, though the later segments are whole.
6. **A feeder that fails looks like a recording that ended.** `cat missing.raw | threephase encode -
   week.3pw --force …` replaces the week with an empty coded file, and exits with 0.
7. **On FAT or exFAT,** as on a logger's card, `stet doc io.save` says that a power cut during the
   rename can lose both the old output and the new.

## 2027-01-08, again, at a13875c
One more bug, which costs bytes and spoils the list of moments, at rates up to 2,560. No run lost
data or crashed. The review above still stands, since the code hasn't changed.

**Tried,** on the built program, where that review didn't look:
- 6,000 start-ups, run-downs and runaways, and 1,600 loads that drag the speed down, for the cost of
  the healthy running that follows. 8,000 short faults at a steady speed and rates of 1,024 to 8,000
  left no late cost, and made no false sure swell.
- Speeds in `events`: about 9,000 generators at a steady wrong speed from 17 to 110 Hz were all
  listed, within 0.3 Hz. 5,000 at the right speed, with six faults each, were never slow or fast.
- Real loggers and loads, at rates up to 96,000 and from 16.7 to 400 Hz: 10 and 12 bits, skewed
  wires, clipping, delta and split-phase wiring, flicker and chopped waves.
- A recording that grows while it's coded, pipes that stall for two minutes at either end, a limit on
  file size, odd names and folders, one core against four, and odd numbers and times as options.
- 150 CSV spans against the original, digit by digit, and 1,500 altered files with mended checksums.
- A week with 302,400 dips. `events` listed them all in 6 seconds and 125 MB.

### Bug 3: after a rough load slows the generator, healthy running costs 1 KB a second for minutes
This makes 130 s of a 60 Hz generator with no noise. From 5 to 12 s a rectifier adds ripples, and
the speed sags to 58 Hz and recovers. From 12 s on, it's three pure sine waves:

    import struct, sys
    from math import pi, sin
    turns = 0
    for i in range(260_000):
        t = i / 2000
        turns += (60 - 2 * max(0, min(t - 5, 1, 11 - t))) / 2000
        for w in range(3):
            a = 2 * pi * (turns - w / 3)
            ripples = sum(0.25 / n * sin(n * a) for n in (5, 7, 11, 13, 17))
            v = sin(a) + (ripples if 5 <= t < 12 else 0)
            sys.stdout.buffer.write(struct.pack("<h", round(16263 * v)))

Pipe it into `threephase encode - a.3pw --rate 2000 --scale 0.02 --error 2`.

**Right:** about 2 KB, with 0:00:05 at the top of the list. Coded apart, the first 12 seconds take
1,692 bytes and the other 118 take 147. Steady running costs almost nothing (SPEC.md, and rule 4 in
NOTES.md), and README.md allows ripples to linger only "for a few seconds", at up to 15 KB. The same
load with no sag takes 8,768 bytes, and nothing lingers.

**Seen:** 123,805 bytes. All ten rows are seconds after the load has gone, from 0:00:12 to 0:01:45.
`events` lists nothing either, rightly, so the engineer is never pointed at the load's start.

           Time  Bytes  Hz    Volts  Imbalance  Recorded
    0:01:20.896  1,096  60.0  230.0  0.0        corrections
    0:00:20.992  1,091  60.0  230.0  0.0        corrections

Unlike bug 1, it's common, and isn't kept to rates under 1,024. For each cell below, I ran 100 loads
that chop 10 to 40% off part of each half cycle for a few seconds, and slow the generator by 3 to
20%. It gives how many still cost over 100 bytes a second, 20 s after the load had gone:

| Rate | 1,024 | 1,200 | 1,600 | 2,000 | 2,400 | 2,560 | 3,200 | 4,000 |
|-|-|-|-|-|-|-|-|-|
| 50 Hz | 66 | 10 | 13 | 23 | 5 | 0 | 0 | 0 |
| 60 Hz | 56 | 12 | 49 | 57 | 21 | 57 | 0 | 0 |

With no slowing, just one of those 1,600 did, at 50 Hz and a rate of 2,000.

### More for the owner to decide
Each follows the written rules, but could hurt a user. All were tried at a rate of 3,200, a scale of
0.02 and an error of 2.

8. **An outage can still fill the list of moments,** though README.md says that it takes one row.
   Dip wire B to 120 V at 10.3 s, and leave only 3 V of noise from 30 to 150 s, but with a 10 V wave
   under it, as from a generator that spins on without its field. That wave is tracked, so all ten
   rows are the outage, and the dip isn't listed. `events` gives one dip and one outage.
9. **A recording that's out of step blames the wrong wire, with no warning.** If a logger loses power
   after one sample of a set, and then appends to the same file, `events` lists a later dip on B as a
   sure dip on C. So it does for a WAV file, whose 44-byte header is taken for samples. The report
   only says "Leftover: 2 bytes", as it does for a harmless cut at the end.
10. **A steady chopped wave is costly,** since ripples stop at the 25th harmonic. A triac load
    controller makes one. Ten unchanging minutes at 49.93 Hz, with the second half of each half
    cycle 2% lower, take 94,133 bytes, against 482 without that. That's 95 MB a week.
