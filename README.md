# threephase

`threephase` codes weeks of a generator's three voltages into a file that's small enough to send
over a weak connection. You choose how many volts a restored sample may be off by. From that file
alone, a distant engineer can restore the recording, see which moments cost the most bytes, and list
the dips, swells, outages and wrong speeds.

The voltages normally rise and fall in turn, like three points on a spinning wheel. The coder tracks
that wheel in fixed-point arithmetic, and records its speed, size, imbalance and ripples (up to the
25th harmonic) only when they change. Samples that are still too far off get corrections. When
tracking is lost, samples are coded directly until it locks again.

## Coding a recording
A recording is a file of raw signed 16-bit little-endian samples, from wires A, B, C, A, B, C and so
on. These commands build the program, make up ten minutes of a recording, and code it:

    stet release -o out/threephase
    out/threephase demo --out village.raw
    out/threephase encode village.raw village.3pw --rate 3200 --scale 0.02 --error 2 --top 7

`--rate` is the number of samples a second on each wire, and `--scale` is the volts in one count of
a sample. `--error` is in volts, and `--top` is how many moments to list. The last command prints
this report:

    Length:   0:10:00.000, 1,920,000 samples on each wire
    Size:     8,092 bytes, from 11,520,000
    Error:    at most 2 V
    Tracking: lost 1 time, 0:00:25.040 coded directly

           Time  Bytes  Hz            Volts           Imbalance  Recorded
    0:06:08.720    522  -             -               -          direct coding
    0:06:00.000    499  45.2 to 49.8  187.8 to 230.0  1.4        speed, size, imbalance, ripples, corrections
    0:06:39.920    409  45.1 to 49.5  187.4 to 225.6  1.3        speed, size, imbalance, ripples, corrections
    0:01:00.000    406  48.2 to 49.9  174.2 to 215.3  1.3        speed, size, imbalance, ripples, corrections
    0:04:00.080    240  49.9          230.0 to 230.2  1.4        speed, size, ripples, corrections
    0:02:30.240    235  50.0 to 50.1  167.2 to 231.7  65.7       speed, size, imbalance, ripples, corrections
    0:04:20.080    212  49.9          227.4           1.4        speed, ripples, corrections

Each row is one second, and gives the time of its costliest part. Volts is the RMS voltage that
turns with the wheel (positive sequence), and Imbalance is the most that turns against it (negative
sequence). A second is left out if another within two seconds of it cost more. Of the rest, an
unbroken run of seconds that each have direct coding lists only its costliest.

Before you rely on the program for your own recordings, read [Limits](#limits).

## Restoring it
The engineer only needs village.3pw. These commands print the same report, restore the whole
recording, and write one moment as seconds and volts:

    out/threephase moments village.3pw --top 7
    out/threephase decode village.3pw restored.raw
    out/threephase decode village.3pw fault.csv --csv --from 0:02:30 --to 0:02:31

Write `-` in place of a file's name to read from a pipe, or to restore into one.

A logger that loses power can stop partway through a set of three samples. The one to five bytes
after the last whole set are kept exactly, and the coded file grows by just that many. The report
then has a line such as "Leftover: 5 bytes". Its Length counts whole sets, and its Size counts every
byte. A raw `decode` with neither `--from` nor `--to` ends with those bytes. A span, or any CSV, has
whole sets only.

## Listing events
A costly moment needn't be a harmful one, and a slow runaway costs almost nothing. `events` says
when the supply left its limits, where, how far and for how long:

    out/threephase events village.3pw --volts 230 --hz 50

    Checked: 0:10:00.000, with a speed for 0:09:34.000
    Dip:     4, 0:00:14.541 in all, worst 16.2 V
    Swell:   none
    Outage:  1, 0:00:26.200 in all, worst 0.0 V
    Slow:    2, 0:00:14.000 in all, worst 17.4 Hz
    Fast:    none

          Start       Lasted  Kind    Wires  Worst    Sure
    0:00:59.990  0:00:00.820  dip     ABC    169.5 V  yes
    0:02:30.290  0:00:00.470  dip     B      35.7 V   yes
    0:06:00.000  0:00:07.000  slow    -      17.5 Hz  -
    0:06:00.460  0:00:06.590  dip     ABC    16.3 V   yes
    0:06:06.880  0:00:26.200  outage  ABC    0.0 V    yes
    0:06:33.000  0:00:07.000  slow    -      17.4 Hz  -
    0:06:33.010  0:00:06.660  dip     ABC    16.2 V   yes

| Kind | When | Unless you give it, the limit is |
|-|-|-|
| outage | all three wires are under a tenth of `--volts` | |
| dip | otherwise, any wire is under `--low` | 90% of `--volts` |
| swell | any wire is over `--high` | 110% of `--volts` |
| slow | a second's speed is under `--slow` | 95% of `--hz` |
| fast | a second's speed is over `--fast` | 105% of `--hz` |

Each lower limit has to be below its upper one, and the rate has to be at least four times `--hz`.

### Voltages
A reading is each wire's RMS over one cycle, including any offset. One starts every half cycle of
`--hz` from the recording's start, and lasts one turn of the wheel. Where the wheel isn't tracked,
or is under half or over twice `--hz`, it lasts one cycle of `--hz`.

A reading can be off by the file's error, so one that comes within that of a limit counts too. Sure
is "yes" if some reading passed the limit by more than the error, and is otherwise "maybe". Worst is
the restored figure. A figure that equals a limit is neither under nor over it.

### Judging every week alike
`--margin VOLTS` takes the place of the file's error in all of those comparisons, and can also allow
for the probes' own inaccuracy. With `--volts 230 --margin 5`, a reading under 212 V is a dip, and
one under 202 V is a sure dip. The margin is written like `--error`, may be zero, and is used
exactly. It never changes a slow or fast event.

Choose a margin that's at least the largest error of the weeks that you compare. A smaller one could
miss a real dip, or say "yes" to one that never happened. So a file whose error is over the margin
is still judged by its error, and a line on standard error says so:

    threephase: --margin is under the file's error, so 2 V was used

### Speeds
Each whole second that's tracked throughout has a speed, which is the wheel's mean Hz, ignoring
direction. Other seconds are never slow or fast, so the first line says how much had one.

### Events and spans
Readings or seconds of one kind are one event if they're less than a second apart. A dip of under a
second that overlaps an outage then becomes part of it.

`--csv` prints only the events, in seconds and without units. `--from` and `--to` work as in
`decode`, and only the readings and seconds that are wholly in the span count.

    out/threephase events village.3pw --volts 230 --hz 50 --low 195.5 --slow 49.2 \
      --from 1:00.255 --to 2:30.5 --csv

    start,lasted,kind,wires,worst,sure
    60.260,0.220,dip,ABC,188.1,yes
    61.000,2.000,slow,-,48.4,-
    150.290,0.210,dip,B,35.7,yes

## Replacing files
A file is only replaced with `--force`. Even then:
- `encode` replaces only a coded file or an empty one.
- `decode` and `demo` never replace a coded file.
- A file that can't be read isn't replaced.

A file counts as coded if it begins with a sound header, whatever follows. Outputs that aren't
ordinary files, such as pipes, aren't looked into.

A run looks at its output as it starts, and again just before it puts the new file in place.

## Size and speed
Choose an error that's well above the logger's noise, since noise can't be predicted. The demo has
0.2 V of it. These figures are for a week like the demo (11.6 GB) on four cores, and are scaled up
from four hours:

| `--error` | Coded size | Time to encode |
|-|-|-|
| 2 | 8 MB | 15 seconds |
| 0.5 | 150 MB | 75 seconds |
| 0, which is exact | 4 GB | 150 seconds |

Memory doesn't grow with the recording. It was 30 MB for the demo, and 140 MB for pure noise.

`events` takes about 8 seconds for that week at an error of 2, where `decode` takes 6 if its output
is thrown away. Its work goes by the reading, so it takes 2.5 times as long as `decode` with 16
samples in a cycle, and 4 times with 8. A margin so wide that most readings count takes half as long
again. Its memory grows only with the number of events.

## Limits
### Recordings
- `encode` refuses a recording of no bytes, such as a pipe from a command that failed to start. It
  exits with 1 and saves nothing, even with `--force`.
- A feeder that dies later looks like a recording that ended, so what came is coded, and `--force`
  replaces the output with it. Check the feeder's exit code or the report's Length before you let go
  of an older file.
- `encode` refuses a WAV file as it does an empty one. That's a file that begins with `RIFF` or
  `RF64`, any four bytes, and `WAVE`. Anything else is taken for samples.
- Any other header can shift the wires unnoticed, and so can appending to a recording that was cut
  partway through a set of three samples. A dip on B may then be listed as a sure dip on C.

### Files
- One bad bit in a coded file loses all that follows it. The file is refused. Unless the damage is
  in its header, the message gives a time, and `decode` and `events` still work with `--to` that
  time. A refused `events` prints nothing, but a refused `decode` may have sent samples to a pipe.
- A run doesn't notice a file that appears at its output after its last look.
- A file isn't protected from its own kind. Decoding to the original recording's name with `--force`
  replaces it with the restored one.
- On a disk with no journal, such as FAT or exFAT, a power cut at the very end of a save can lose
  both the old output and the new one.
- An older build that refuses a recording with leftover bytes also calls its coded file damaged, so
  update both ends.

### Costs and moments
- Ripples above half the rate or above the 25th harmonic are costly. A steady chopped wave took
  about 95 MB a week.
- Three wires at nearly one voltage make no wheel, so they're coded directly. That takes about
  2.5 KB a second at the example's settings, where a wheel takes a few bytes.
- A disturbance's ripples can linger in the model for about a second, or for three if the noise is
  nearly as strong or a segment began meanwhile. After short faults that cost up to 6 KB in trials,
  and such a second may be listed though the generator was healthy by then. From five seconds on,
  steady running costs about what it would alone.
- An outage that's coded directly takes one row of the list of moments, but not every outage does. A
  noisy one with a small wave that's still tracked can fill the list.

### Events
- A collapse to within the margin of a tenth of `--volts` is only a "maybe" outage, so you'll miss
  it if you read just the "yes" rows.
- Under half of `--hz`, or with very few samples in a turn, a steady voltage can give sure dips and
  swells.
- A spike that's much shorter than a cycle may show only in `moments`.

## How sure you can be
### What's proved
- Your error in volts is never rounded up when it's turned into counts.
- Each sample's two bytes are read and written as the right number.
- A recording is coded in segments of up to 262,144 samples on a wire. Whatever a segment's samples
  are, the decoder never refuses what the encoder made of them, and gives back exactly as many,
  each within the error. This doesn't rest on the check below. src/format/ says what the bytes mean.
- The bytes that are charged to a segment's blocks add up to what it takes in the file.
- `--from` and `--to` turn into exactly the samples taken from the one time until just before the
  other. No segment that has any of them is skipped, and a raw `decode` cuts each to just those.
- `decode` and `events` only succeed once they've read to the end of that span, or of the file.
  `events` lists nothing until then. Telling a file's proper end from a cut is only tested.
- Coding hides no harm in any one reading of `events`. If the original was under the low limit or
  over the high one on a wire, the reading counts as an event on that wire. If the reading is sure,
  the original really passed that kind's limit. Both hold with any `--margin`, or none.
- A reading is compared with its limits exactly. It's judged by your margin or the file's error,
  whichever is larger.
- The limits that speeds are judged by don't depend on `--margin`.
- A reading's squared samples are added up correctly within a segment.
- Joining a reading to an event, or a dip to an outage, leaves all their samples covered. A dip
  that's joined to an outage never makes it sure.
- An output file is only written by Stet's all-or-nothing saves. A run that exits with 0 has saved
  it, and no failure is reported once the save has succeeded, though Ctrl-C can still end the run.
  Output to `-`, /dev/stdout or a pipe isn't covered: a run that fails may have written part of it,
  even if the shell sends it to a file.
- `encode` prints no report and saves nothing unless the recording's first bytes have passed its
  check. That this check refuses just empty recordings and WAV files is only tested.
- Whatever a segment says its size is, under 17 MB of the coded file is asked for at once.

Most of these are about one step, such as one segment or one reading. That the steps add up to a
right recording, span or list is only tested.

The proofs are also about code that runs to its end. They don't rule out a crash, such as an
overflow in the tracker.

### What's checked on every run
`encode` also decodes each segment before writing it. If a sample is missing or too far off, it
stops and writes no file. That comparison is proved to be right. It also stops if a segment would be
too large for the decoder. Even pure noise takes only an eighth of that size.

### What's only tested
- No recording and no coded file crashes the program.
- A recording is cut into segments and joined again in order, and the file keeps the segments and
  your settings as they were. So the error and the count of samples are proved for each segment, and
  tested for a whole recording.
- CSV has the right times and volts.
- Leftover bytes are kept, so a whole restored recording has the original's size.
- The tracker locks, follows, loses the lock and finds it again. It keeps the lock from one segment
  to the next even with wires dead, and the files are small. Generated faults, rough loads,
  run-downs and runaways, at rates from 200 to 4,000, test that steady running is cheap again five
  seconds later.
- The list of moments has each second's share of the bytes, in order, with its Hz and volts. A run
  of direct coding takes one row at most.
- The list of events as a whole matches a plain model on generated recordings. That covers turning
  your options into limits, where readings start and end, carrying them across segments, speeds,
  which readings join, Worst and the layout. The same recordings test, against the original, that
  the list hides no harm and that a "yes" really happened. Both are tried with and without a margin.
- `--margin` is read correctly from the command line, a line says when it was too small, and it
  changes no slow or fast event.
- Times are read correctly from the command line, and a figure that can't be read is refused with
  the right message.
- A file that's damaged or cut short is refused, by its checksums and its end marker.
- The input is never written to, and another file is only replaced as "Replacing files" says. A file
  that's piped in counts as another file.
- Ctrl-C leaves no unfinished file behind.
- On a disk with a journal, a kill, a power cut or a failing disk leaves either the old output or
  the whole new one. It can only be the new one if that came at the very end of the save. Any other
  failure, even in printing the report, leaves the old one as it was.

## Working on it
Start at src/commands.stet, which says what each command does. The coded file's format is described
at the top of src/file_format.stet, and NOTES.md has the rules that must always hold.

`stet prove --thorough` proves the claims, and `stet test --thorough --scripts` runs the tests.
Those in src/end_to_end/ run whole commands on a simulated machine, and the scripts in test/ run the
built program. slow/weeks.sh codes three whole weeks, and has to be run by hand.
