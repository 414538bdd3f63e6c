# Notes

## Open questions
- **What are the axis limits?** The spec gives none. Each axis has its own, the same on both sides of zero, and it's 85° unless the operator sets it.
- **Is "nears a keyhole" a margin before the limit?** We read it as one condition with "would pass its mechanical limit". An operator who wants earlier warning sets smaller limits.
- **Should a flagged angle be held at the limit?** It isn't. The output is the angle that the track asks for, so that the operator sees how far past the limit it goes.
- **Which way does the lower axis lie?** Both usual mounts are offered, and north-south is the default.
- **Should the 1 µrad bound hold for degrees as they're written?** It holds once they're rounded to microradians. README.md shows what that does to X near a keyhole. Closing the gap would take finer input to the kernel.

## Rules that must always hold
1. Each axis angle is within 1 microradian of the floating reference, even deep in a keyhole.
2. The zenith converts to zero on both axes.
3. No angle is past its axis's limit unless that sample is flagged as a keyhole, and no other sample is flagged.
4. Nothing overflows, for any azimuth and any elevation from the horizon to the zenith.
5. I get every sample of my track, in order, or else none of it and the reason.
6. A track that stops in the middle of a line never gives a row.
7. If an angle disagrees with the reference, either command exits with 4 and prints nothing on standard output.

## Other rules
- An angle that equals its limit isn't flagged. The limit is compared with the rounded angle that's printed.
- A limit from 90° to 180° never flags its axis, since no angle is past 90°.
- Only the samples are judged, and not the path or the axes' speed between them.
- Consecutive flagged samples share one warning.
- An elevation below the horizon or past the zenith refuses the whole track. So does a track with no samples, or one in which only some samples have a time.
- A line ends in LF or CR LF. Any other carriage return is a blank, so a track whose lines end in CR alone is refused, even where a comment would hide them.
- A last line with no line feed is reported as cut short, whatever else is wrong with it. So is a track that's only a byte-order mark. A file that changed while it was read is reported as changed instead.
- A file is refused if its size or its modification time changes while it's read. One that's replaced by a rename is read as it was. Standard input that's already partly read counts as a pipe, so a change to it isn't noticed.
- The first bad line is the one that's reported. In a long track from a pipe, that can wait until another 128 KB has arrived, or the pipe has closed.
- A bad line can end the run with 2 before an angle that would disagree is checked. `bench` checks none until it has read the whole track.
- Exit code 3 is about the rows. If only the warnings and the summary can't be written, the code is still 0 or 1.
- A time has to be printable text. Times needn't be in order.
- Degrees are read as 64-bit floats and rounded to the nearest microradian, before their range is checked. Rule 1 is about those rounded angles.
- At azimuth 0 on the horizon, a north-south mount points along its lower axis, where any X would do. X is then 0. Everywhere else on the horizon it's ±90°.
- `bench` times a north-south mount, and flags nothing. A block takes as long however few samples it has, so a very short track's block times are high.
