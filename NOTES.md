# Notes

## Rules that must always hold
1. Each converted angle is within 1 microradian of the floating reference, even deep in a keyhole. For a track in degrees, that's once they're rounded to microradians.
2. The zenith converts to zero on both axes.
3. In `convert`, no angle is past its axis's limit unless that sample is flagged as a keyhole, and no other sample is flagged.
4. Nothing overflows, for any azimuth and any elevation from the horizon to the zenith.
5. I get every sample of my track, in order, or else none of it and the reason.
6. A track that stops in the middle of a line never gives a row.
7. If an angle disagrees with the reference, any command exits with 4 and prints nothing on standard output.
8. No row of `drive` is past a limit, or turns an axis faster than its rate, for any track and any step.
9. An `ok` row of `drive` has exactly `convert`'s angles, rounded to the step.
10. Every X and Y that `drive` prints is a multiple of the step.
11. A sample that runs straight into a `#` never gives a row.
12. X is 0 at both ends of the lower axis, in any turn.
13. A file that has changed by the time it's refused is reported as changed.

## Other rules
- A flag means that an angle is past its limit, with no margin, so one that equals its limit isn't flagged. The limit is compared with the rounded angle that's printed.
- A limit from 90° to 180° never flags its axis, since no converted angle is past 90°.
- In `convert`, only the samples are judged, and not the path or the axes' speed between them.
- Consecutive flagged samples share one warning.
- An elevation below the horizon or past the zenith refuses the whole track. So does a track with no samples, or one in which only some samples have a time.
- A line ends in LF or CR LF. Any other carriage return is a blank, so a track whose lines end in CR alone is refused, even where a comment would hide them.
- A last line with no line feed is reported as cut short, whatever else is wrong with it. So is a track that's only a byte-order mark.
- A comment that touches a word is reported as a line that may be cut short, whatever else is wrong with the line, and even with a byte-order mark between the two. If the mark starts the line or follows a blank, it's the mark that's reported.
- A file is refused if its size or its modification time changes while it's read. That's reported in place of any bad line or failed read, but a disagreement with the reference still exits with 4. A file that's replaced by a rename is read as it was. Standard input that's already partly read counts as a pipe, so a change to it isn't noticed.
- The first bad line is the one that's reported. In a long track from a pipe, that can wait until another 128 KB has arrived, or the pipe has closed.
- A bad line can end the run with 2 before an angle that would disagree is checked. `bench` checks none until it has read the whole track.
- Exit code 3 is about the rows. If only the warnings and the summary can't be written, the code is still 0 or 1.
- In `convert`, a time has to be printable text, and times needn't be in order. Invisible characters other than the byte-order mark, such as a zero-width space, are copied to the row.
- Degrees are read as 64-bit floats and rounded to the nearest microradian, before their range is checked.
- Apart from the two ends of the lower axis, X is ±90° everywhere on the horizon, even 1 microradian from one of them.
- `bench` times a north-south mount, and flags nothing. A block takes as long however few samples it has, so a very short track's block times are high.

### `drive`
- A time's `T` and `Z` are capitals. Within one form, times may differ in their decimals, their leading zeros and their `Z`.
- If a line has a bad time and `convert` would refuse it too, the reason is `convert`'s.
- An axis that can't turn a whole step between two rows doesn't move, however many such rows there are.
- The first row never stalls. An axis that's at the last step within its limit is at its goal, so it doesn't stall there either.
- If `convert`'s angle is within its limit but rounds to a step that's past it, the row is `slewing`, even while the axis stands still.
- Rounding to the step can take an axis past 90°, by up to half a step, if its limit allows that.
- A run of rows that are off target goes on across blank lines, comments and changes of state.
- STATE doesn't affect the exit code, so a track with `held` or `slewing` rows exits with 0 if they're all within the tolerance.
- The summary's counts are written as `convert`'s are: `1 sample`, or `15,000,000 samples`.
