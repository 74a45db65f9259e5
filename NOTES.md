# Notes

## Open questions
- SPEC.md doesn't say what the logger writes. The command takes raw signed 16-bit samples, and is
  told the sample rate and the volts in one count. Any other format has to be converted first.
- SPEC.md doesn't say how long a moment is. Here it's one second of the recording.

## Rules that must always hold
1. Every restored sample, on all three wires, is within the voltage error that we chose.
2. The restored recording has exactly as many samples as the original.
3. When tracking is lost, samples are coded directly until it locks again.
4. Steady running costs almost nothing.
5. A file that was damaged or cut short on the way is refused, and never restored wrongly.
6. The list of moments points the engineer at the seconds that cost the most.
7. A run that fails never spoils our recording, or a file that was already there.
