# Notes

## Rules that must always hold
1. Each converted angle is within 1 microradian of the floating reference, even deep in a keyhole. For a track in degrees, that's once they're rounded to microradians. If an angle disagrees with the reference, any command exits with 4 and prints nothing on standard output.
2. The zenith converts to zero on both axes, and X is 0 at both ends of the lower axis, in any turn.
3. Nothing overflows, for any azimuth and any elevation from the horizon to the zenith.
4. A run that exits with 0 or 1 has given every sample of the track its row, in order, and a track that's refused gets no row and the reason. A track is always refused if it stops in the middle of a line, or if a sample runs straight into a `#`.
5. A file that has changed by the time it's refused is reported as changed.
6. In `convert`, no angle is past its axis's limit unless that sample is flagged as a keyhole, and no other sample is flagged.
7. No row of `drive` is past a limit, or turns an axis faster than its rate, for any track and any step.
8. Every X and Y that `drive` prints is a multiple of the step, and an `ok` row has exactly `convert`'s angles, rounded to the step.

## Other rules
### Reading a track
- An elevation below the horizon or past the zenith refuses the whole track. So does a track with no samples, or one in which only some samples have a time.
- Degrees are read as 64-bit floats, and their range is checked after they're rounded to microradians.
- A line ends in LF or CR LF. Any other carriage return is a blank, so a track whose lines end in CR alone is refused, even where a comment would hide them.
- In `convert`, a time has to be printable text, and times needn't be in order. An invisible character, such as a zero-width space, counts as printable.
- In `drive`, a time's `T` and `Z` are capitals. Within one form, times may differ in their decimals, their leading zeros and their `Z`.
- A file has changed if its size or its modification time has. A file that's replaced by a rename is read as it was. Standard input that's already partly read counts as a pipe, so a change to it isn't noticed.

### Which problem is reported
- The first bad line is the one that's reported. In a long track from a pipe, that can wait until another 128 KB has arrived, or the pipe has closed.
- A line that may be cut short is reported as that, whatever else is wrong with it. That includes a track that's only a byte-order mark, and a comment with only a mark between it and a word. If the mark before a comment starts a later line or follows a blank, it's the mark that's reported.
- If a line has a time that `drive` refuses, and `convert` would refuse the line too, the reason is `convert`'s.
- A disagreement with the reference exits with 4 even if the file has changed. But a bad line can end the run with 2 before that angle is checked, and `bench` checks none until it has read the whole track.
- Exit code 3 is about the rows. If only the warnings and the summary can't be written, the code is still 0 or 1.

### Angles and warnings
- A limit is compared with the rounded angle that `convert` prints, with no margin, so an angle that equals its limit isn't flagged. No converted angle is past 90°, so a limit from 90° to 180° never flags its axis.
- Apart from the two ends of the lower axis, X is ±90° everywhere on the horizon, even 1 microradian from one of them.
- Consecutive rows that are flagged, or off target, share one warning, even across blank lines, comments and changes of flag or state.
- If `convert`'s angle is within its limit but rounds to a step that's past it, the axis's goal is the last step within the limit. The row is `slewing` even while the axis stands still there, and the axis doesn't stall. Nor does any axis in the first row.
- Rounding to the step can take an axis past 90°, and so below the horizon, by up to half a step, if its limit allows that.
- A summary's counts are written as in `1 sample` and `15,000,000 samples`.

### `bench`
- It times a north-south mount, and flags nothing. A block takes as long however few samples it has, so a very short track's block times are high.
