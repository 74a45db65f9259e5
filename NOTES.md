# Notes

## Rules that must always hold
1. Every restored sample, on all three wires, is within the voltage error that we chose.
2. The restored recording has exactly as many samples as the original. A whole one has exactly the
   original's size, wherever the original ended.
3. When tracking is lost, samples are coded directly until it locks again.
4. Steady running costs almost nothing. From five seconds after a disturbance ends, it costs about
   what it would if it were coded alone, at any rate.
5. A file that was damaged or cut short on the way is refused, and never restored wrongly.
6. The list of moments points the engineer at the seconds that cost the most. The costliest of all
   comes first, and one run of direct coding takes one row at most.
7. A run that fails never spoils our recording or a file that was already there, so a refused
   recording leaves the output as it was.
8. No run replaces a recording with a coded file, or a coded file with a recording, unless that file
   appears after its last look.
9. Coding never hides harm: wherever the original, over a reading's samples, was under `--low` or
   over `--high`, a listed event covers those samples.
10. An event marked "yes" really passed its limit in the original.
11. The margin never changes a slow or fast event.

## Other rules
- The error is rounded down to a whole number of counts, and the report gives the one that was used.
- A run is refused if an output is the input, even by a link, `<` or `>>`, but not by a pipe.
- The messages for the same file and for a missing `--force` come before one about the kind of file.
  All of those come before one about what the recording holds.
- A name such as /dev/stdout that leads to an ordinary file is looked at like that file, so the last
  look sees what the run has written to it. An output of `-` is never looked into.
- `encode` prints its report just before it puts the coded file in place, and saves nothing if the
  report can't be printed. So only the exit code says that the file was saved.
- Ctrl-C, SIGTERM and SIGHUP remove the unfinished output. A kill or a power cut leaves it beside
  the output under a hidden name, until that output is next saved.
- A coded file with no samples can be read, though `encode` never makes one.
- A bad command line exits with 2, and any other refusal with 1.
- A file is called cut short only if it lacks its end marker. Otherwise it's called damaged.
- In `--from` and `--to`, only the seconds may have a decimal point or a fraction.
- `--to` past the end stops at the end. `--from` past the end is refused.
- The model changes at most once a block, which lasts 1/16 to 1/8 of a second at rates from 512 to a
  million. A wheel is tracked if it makes 1 to 64 turns in a block, so a generator below about 8 to
  16 Hz is coded directly. So is one that has fewer than about three samples in a turn.
- A wheel of up to twice the error is checked against every block, so that it's lost when the
  generator dies. That costs a few hundred bytes a segment. Voltages that stay within the error of a
  flat line aren't locked onto, so a new segment drops a wheel that has faded that far.
- Swapped wires are tracked, and show as negative Hz. So does one probe that's connected backward.
- A single live phase is tracked too. It has no direction, so a new lock on it shows as positive Hz.
  A slow or very lopsided wheel needs more steering, which can take up to 3 KB a segment.
- A ripple that was found at a lower speed, and is now above half the rate, is kept only while it
  helps.
- A shape that still needs corrections is fitted afresh once a second, or every three seconds if it
  misses by about as little as it ever has in its segment. That isn't a loss of tracking.
- The coder starts afresh every 262,144 samples on a wire. That costs a few dozen bytes, so a quiet
  recording lists those seconds, as "new segment". The last fresh start comes a block sooner if it
  would otherwise leave too few samples to lock onto.
- Every byte of the file but its header and its end is charged to some second. A block's go to the
  second that it starts in. Leftover bytes are part of the end.
- A moment's Hz and volts are the model's, and cover only the part of that second that was tracked.
- Of two moments that cost the same, the earlier comes first. In one run, it's the one that's listed.
- A second has direct coding if a block that starts in it does. One in which no block starts doesn't
  break a run. `--top` applies after each run has been cut to one row.
- `--error` and the figures that `events` takes have up to 12 decimal places, and go up to about 9.2
  million. Their percentages, and every comparison with them, are exact.
- A figure past that is called too large, even in `--scale`, unless it's refused for being negative.
- `--margin` is compared with the error that the file's report gives, which may be under the
  `--error` that was asked for.
- A run whose margin gives way to the file's error, for the sake of rules 9 and 10, still exits
  with 0. One that refuses its file doesn't mention the margin.
- A default counts when limits are compared, so `--volts 230 --low 253` exits with 2.
- A reading can be a swell as well as an outage, if the margin is large or `--high` is small.
- The gap before a reading is counted from the latest end in the event so far. A gap of exactly a
  second starts a new event, so slow or fast seconds only join if they're next to each other.
- A dip overlaps an outage only if they share a sample. Outages aren't joined again once they've
  taken in their dips.
- A dip that becomes part of an outage counts toward its start, end and Worst, but never makes it
  sure, since the dip's limit isn't the outage's (rule 10).
- Direction is ignored at each sample, so a wheel that's locked the other way round partway through
  a second keeps its speed.
- The time checked is all of the span that's in the recording, even if no reading fits in it.
- With no events, `events --csv` still prints its heading.
