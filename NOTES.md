# Notes

## Open questions
- **Should other invisible characters in a time be refused?** Only the byte-order mark and those that are unsafe to print are. A zero-width space (U+200B) is still copied to the row, where it's just as hard to see.

## Rules that must always hold
1. Each axis angle is within 1 microradian of the floating reference, even deep in a keyhole. For a track in degrees, that's once they're rounded to microradians.
2. The zenith converts to zero on both axes.
3. No angle is past its axis's limit unless that sample is flagged as a keyhole, and no other sample is flagged.
4. Nothing overflows, for any azimuth and any elevation from the horizon to the zenith.
5. I get every sample of my track, in order, or else none of it and the reason.
6. A track that stops in the middle of a line never gives a row.
7. If an angle disagrees with the reference, either command exits with 4 and prints nothing on standard output.

## Other rules
- A flag means that an angle is past its limit, with no margin, so one that equals its limit isn't flagged. The limit is compared with the rounded angle that's printed.
- A limit from 90° to 180° never flags its axis, since no angle is past 90°.
- Only the samples are judged, and not the path or the axes' speed between them.
- Consecutive flagged samples share one warning.
- An elevation below the horizon or past the zenith refuses the whole track. So does a track with no samples, or one in which only some samples have a time.
- A line ends in LF or CR LF. Any other carriage return is a blank, so a track whose lines end in CR alone is refused, even where a comment would hide them.
- A last line with no line feed is reported as cut short, whatever else is wrong with it. So is a track that's only a byte-order mark. A file that changed while it was read is reported as changed instead.
- A file is refused if its size or its modification time changes while it's read. One that's replaced by a rename is read as it was. Standard input that's already partly read counts as a pipe, so a change to it isn't noticed.
- The first bad line is the one that's reported. In a long track from a pipe, that can wait until another 128 KB has arrived, or the pipe has closed.
- A bad line can end the run with 2 before an angle that would disagree is checked. `bench` checks none until it has read the whole track.
- Exit code 3 is about the rows. If only the warnings and the summary can't be written, the code is still 0 or 1.
- A time has to be printable text. Times needn't be in order.
- Degrees are read as 64-bit floats and rounded to the nearest microradian, before their range is checked.
- At azimuth 0 on the horizon, a north-south mount points along its lower axis, where any X would do. X is then 0. Everywhere else on the horizon it's ±90°.
- `bench` times a north-south mount, and flags nothing. A block takes as long however few samples it has, so a very short track's block times are high.
