# Fixed-Point Pointing Kernel

`xymount` is for observatories and ground stations that have an X-Y mount, which has two crossed horizontal axes. It turns a planned track of azimuths and elevations into the mount's two axis angles, in whole microradians (µrad). It converts in integers, and checks that every angle is within **1 µrad** of a floating-point reference.

It has three commands. [`convert`](#converting) prints the angles and warns of keyholes, which are the places where an axis would pass its limit. [`drive`](#driving) prints rows that a mount can follow, within its limits and rates. [`bench`](#timing) times the integer conversion against the reference. A later section says [what's proved and what's only tested](#how-far-its-checked).

## Converting
Build the program, and run it on the example track:

    stet build -o xymount
    ./xymount convert --degrees examples/pass.txt

That prints a row of `[TIME] X Y FLAG` for each sample, and then warnings and a summary on standard error:

    12:00:00 1107038 1531771 keyhole-y
    12:00:30 587491 1507876 keyhole-y
    12:03:00 110239 1263437 ok
    12:06:00 0 0 ok
    12:09:00 -110237 -1263437 ok
    warning: keyhole at lines 3-4: Y reaches 1531771 (limit 1483530)
    5 samples, 2 flagged, largest error 0.478 µrad

Each line of a track is `[TIME] AZIMUTH ELEVATION`, separated by spaces or tabs, and ends in a line feed. A `#` starts a comment, and has to start its line or follow a blank. TIME is any one word, and is copied to the row. Azimuth runs from north through east, and may be negative or many turns. Elevation runs from 0 to the zenith, which is 1570796 µrad. With no file, or with `-`, the track is read from standard input.

| Option | Meaning |
|-|-|
| `--degrees` | The track and the limits are in decimal degrees, not whole µrad. The output is still in µrad. |
| `--x-limit ANGLE`, `--y-limit ANGLE` | These say how far each axis can turn to either side of zero. The default is 85°, so set your mount's own. A limit over 180° (3141593 µrad, once it's rounded) is refused, since it's probably in the wrong unit. |
| `--lower-axis north-south` | Positive X tilts east, and positive Y north. This is the default. |
| `--lower-axis east-west` | Positive X tilts south, and positive Y east. |

FLAG is `ok`, or else `keyhole-x`, `keyhole-y` or `keyhole-xy`, which name the axes that are past their limits. A flagged row keeps its true angles, so don't send it to the mount. Only the samples are judged, and not the path between them. Even `ok` rows may be further apart than an axis can turn, so send `drive`'s rows instead.

| Exit code | Meaning |
|-|-|
| 0 | Every row was printed, and none is flagged. |
| 1 | Every row was printed, and at least one is flagged. |
| 2 | The track or an option is bad, and no row was printed. |
| 3 | Some of the output was lost. |
| 4 | An angle disagreed with the reference, and no row was printed. |

**Use the rows only after exit code 0 or 1,** since a run that's killed or runs out of memory can leave part of them.

## Driving
    ./xymount drive --degrees --x-rate 2 --y-rate 2 examples/pass.txt

That prints a row of `TIME X Y STATE MISS` for each sample. No row is past a limit, or turns an axis faster than its rate. Standard error then has a warning for each run of rows that's off target, one for each axis that [stalls](#stalls), and a summary:

    12:00:00 1107038 1483530 held 48241
    12:00:30 587491 1483530 held 24346
    12:03:00 110239 1263437 ok 0
    12:06:00 0 0 ok 0
    12:09:00 -110237 -1263437 ok 0
    warning: off target from 12:00:00 to 12:00:30: misses by up to 48241
    5 samples, 2 off target

`drive` reads a track as `convert` does, and takes its options, [`--step`](#steps) and these three. Each is read as a limit is: in the track's unit, rounded to whole µrad, and from 0 to 180°.

| Option | Meaning |
|-|-|
| `--x-rate RATE`, `--y-rate RATE` | These give the most that each axis can turn in a second. Both are required, and neither may round to 0. |
| `--tolerance ANGLE` | This says how far the beam may miss before a row is off target. The default is 0. |

Every sample needs a time that's later than the one before, in one of these forms throughout the track. In each, the seconds may have a point and 1 to 6 decimals.
- Seconds, of 1 to 12 digits: `75`.
- A clock, from `00:00:00` to `23:59:59`. So a track that crosses midnight needs dates, and a leap second is refused.
- A real date in the years 0001 to 9999 and a clock, with or without a final `Z`: `2027-01-07T12:00:00`.

An axis's goal is `convert`'s angle, or its limit if the angle is past that. The first row is at its goals. In each later row, an axis moves toward its goal by at most its rate times the time since the row before, rounded down to whole µrad. No remainder is carried, so close samples slow an axis a little, and stop it if it can't turn 1 µrad between them.

STATE is `held` if `convert` would flag the sample, `ok` if both angles are `convert`'s, and else `slewing`. MISS is the angle on the sky, in µrad, between where the row points and where `convert`'s does. The exit code is 1 if any MISS is over the tolerance, and else 0. Codes 2, 3 and 4 are as for `convert`.

### Steps
If your controller counts in steps, `--step N` makes every X and Y a multiple of N. N is in whole µrad even with `--degrees`, and runs from 1 to 100000. The default is 1, which rounds nothing.

    ./xymount drive --degrees --x-rate 2 --y-rate 2 --step 100 --tolerance 0.005 examples/pass.txt

    12:00:00 1107000 1483500 held 48271
    12:00:30 587500 1483500 held 24376
    12:03:00 110200 1263400 ok 39
    12:06:00 0 0 ok 0
    12:09:00 -110200 -1263400 ok 39
    warning: off target from 12:00:00 to 12:00:30: misses by up to 48271
    5 samples, 2 off target

Each angle is worked out as above, and then rounded to the nearest step. A tie goes away from zero, and the next row moves on from the rounded angles. A row that isn't `held` is `ok` if both angles are `convert`'s rounded to the step, and else `slewing`.

**A step usually needs a tolerance.** MISS is measured to `convert`'s unrounded angles, so an `ok` row can miss by about 0.71 of a step, and the default tolerance of 0 counts any miss as off target. For a step of 100, give `--tolerance 71`, or `0.0041` with `--degrees`.

**Rounding never breaks a limit or a rate.** If the nearest step is past the limit, or further than the axis can turn in time, the axis stops one step short. So it only turns the whole steps that fit between two rows, and **never moves if not even one fits.** With a step of 100 and 10 samples a second, that's any rate under 1000 µrad a second.

### Stalls
An axis stalls in a row if it isn't at its goal in whole steps, and can't turn one step in the time since the row before. That includes a step of 1. Each axis that stalls gets one warning, X first, just before the summary, with its first such row's time as written:

    warning: Y first stalls at 0.010: the samples are too close for it to turn one step

Take fewer samples a second, or a smaller step. A stall doesn't change the rows or the exit code.

### What `drive` leaves out
- It doesn't allow for acceleration. An axis may go from rest to its full rate, or reverse, between two rows.
- It doesn't plan the way to the first row. The mount has to be there when the track starts.
- It doesn't look between samples. MISS is only measured at each sample's time.

## Timing
    ./xymount bench
    ./xymount bench --degrees examples/pass.txt

The first times both conversions on a million samples of made-up satellite passes, and the second on a track of yours. `bench` reads standard input only if it's given `-`. Each conversion is timed one sample at a time, as a controller would call it, and in blocks of 64, as `convert` does. These times are from a recent Xeon with AVX-512:

| For each sample | One at a time | In blocks |
|-|-|-|
| Integer kernel | 22 ns | 9 ns |
| Floating reference | 80 ns | 5 ns |

On four cores, `convert` gets through 15 million lines in under 0.2 s, or about 0.35 s if the rows go to a file. Lines with a comment, an exponent, text that isn't ASCII or over 64 bytes are read several times more slowly. `drive` takes about 1.5 s for the same track. Set `STET_CORES` to use fewer cores.

## Memory
`convert` and `drive` hold their rows until the end, packed. Times pack to almost nothing only if they count up in one digit: the spacing is steady and has just one digit that isn't 0, and every time has as many decimals. For 15 million samples of smooth passes, the peak memory is about this:

| Times | `convert` | `drive` |
|-|-|-|
| Seconds that count up in one digit, such as by 0.01, 0.2, 1 or 30 s | 25 MB | 50 to 60 MB |
| Clocks or dates that do, at a spacing of up to 1 s, or of a minute | 30 MB | 50 MB |
| Clocks or dates in between, which cost more at each new minute | 40 MB at 5 s, 70 at 10 s, 155 at 30 s | 60, 95 and 180 MB |
| Seconds that drop their final zeros, as in `0.9`, `1`, `1.1` | 60 MB at 0.1 s, 140 at 0.5 s | 90 and 180 MB |
| Any other steady spacing, such as 0.125, 0.25, 1.5 or 15 s | 125 to 165 MB | 145 to 195 MB |
| Uneven times, or a spacing such as 0.333333 s, with 6 decimals | 210 to 240 MB | 240 to 280 MB |

Targets that jump about the sky add some 85 MB to `convert` and 115 to `drive`. Both hold their warnings until the end too, which takes about 2 GB and up to 10 s if every other line gets one.

## Rare cases
### Tracks that are cut, joined or changed
Every line has to end in a line feed, even a last one that's a comment or only blanks. Otherwise the track may be cut short, and it's refused. So is a line whose comment touches a word, as in `60 10 4# second pass`, which a planner leaves if it dies and then appends its next run.

**Other cuts can't always be seen, so check that the planner finished.** A track that's cut exactly at the end of a line still looks whole. So does a cut `60 10 4`, if what's added to it starts with a line feed, or with a blank and then a comment.

A file that changes while it's read is refused with `it has changed since it was read`, whatever else seems wrong with it.

A byte-order mark is ignored at the very start of a track and in a comment. Anywhere else it refuses the track, so take it off a track that you add to another.

### Angles near a keyhole
Degrees are first rounded to whole µrad, and the 1 µrad bound is for those rounded angles. Near a keyhole X magnifies that rounding, though the beam that `convert` gives hardly moves. Due south, where X should be 0, it's -4 µrad at 5° up and -1979 at 0.01°.

A sample at elevation 0 points along the lower axis if its azimuth, in whole µrad and in any turn, is within half a µrad of either end of that axis. Any X would do there, and it's 0.

## How far it's checked
### Proved
These rules are proved of **the kernel,** for every 64-bit azimuth, every elevation and both kinds of mount:
- No product or sum overflows. (An azimuth's whole turns are dropped by wrapping, on purpose.)
- The zenith converts to zero on both axes.
- `plain_convert` gives an X of 0 for a sample that points along the lower axis, going by π to 36 decimals. That the commands do too rests on the next rule.
- The two faster estimates give exactly `plain_convert`'s answers, provided that each has the right sign and stays within its own error bound. That they always do is only tested.

These are proved of **both `convert` and `drive`,** for any track:
- Each line that isn't blank or a comment gets one row, in order and with its own time, or else the track is refused. There's no other row.
- A track that stops in the middle of a line is refused. So is one with a sample that runs straight into a `#`.
- With exit code 0 or 1, every row was printed. With 2 or 4, none was.

These are proved of **`convert`:**
- A row has its own sample's angles, and its flag names exactly the axes whose printed angles are past their limits.
- Exit code 0 means that every row is within both limits, and 1 that some row isn't.
- Making the rows' text never panics.

These are proved of **`drive`,** for any step:
- Every X and Y is a multiple of the step.
- No row is past a limit, or turns an axis faster than its rate. Each row's time is later than the one before, and in the same form.
- The first row is at its goals, and each later one is as near to them as its rates allow in whole steps. Here a goal is the step that's nearest to `convert`'s angle, or else the last one within the limit.
- Starting from the row before, an axis moves as it would with no step, and is then rounded to the nearest step, unless that would break its limit or its rate.
- A row says `held` just if `convert` would flag it. Otherwise it says `ok` just if it has exactly `convert`'s angles, rounded to the step. With a step of 1, an `ok` row's MISS is 0.
- An axis stands still short of its goal just if it stalls. Finding the first such row, and warning of it, is only tested.
- Exit code 0 means that no MISS is over the tolerance, and 1 that one is.

It's proved of **all three commands** that if an angle is found to disagree with the reference, the exit code is 4, and nothing is printed on standard output. No track is known to cause this, so no test runs it from end to end.

### Where the proofs stop
The rules above depend on some jobs that aren't proved.
- A track is read in pieces of whole lines. It's proved that a piece ends just where the next one starts, and that each is converted, joined and printed as above. It's only tested that the pieces cover the track from its first byte to its last, and that every piece, and any failure, is handed on in order.
- It's only tested that a change to a file is noticed while it's read. The proofs are about one that doesn't.
- It's proved that an angle or a time comes from the right column of its line, but not that its text is turned into the right number.
- It's only tested that the unit, the lower axis, the limits, the rates, the step and the tolerance are the ones that you gave.
- It's only tested that MISS is the true angle on the sky.
- It's only tested that a good track is accepted. The proofs would allow one to be refused.

The proofs also take for granted that work on several cores has a plain loop's result, and that memory doesn't run out.

### Checked as it runs
Both of a sample's converted angles are within 1 µrad of the floating reference. That the kernel always meets this bound isn't proved, but it's proved that no row is made from angles that don't. Most samples are checked against a faster version of the reference, to 0.999 µrad. That the two versions are within 0.001 of each other is only tested.

The program panics if one of a few assumptions fails. Four are checked before the first row is printed: that a track is under 2^56 bytes, that each time lies inside the track's text, that every piece is for the same mount, and that the reference can count an azimuth's quarter turns. One is checked while `drive` prints: that a miss is a number from 0 to 180°.

### Only tested
- test/sweep.stet tests the kernel's accuracy, the estimates' error bounds and the faster reference. It tries every elevation and every azimuth within 480° of zero, though not every pair. It holds the error to 0.53 µrad, of which rounding is 0.5. Other tests go deep into the keyholes, and to the hardest azimuths, including all that come within 10^-12 µrad of the edge of an end of the lower axis.
- The reference itself is tested against exact arithmetic and, for both mounts, against awk's floats.
- Degrees are read in a fast way for ordinary lines and a plain way for the rest. test/degrees.stet compares them on both sides of every half microradian in a turn.
- `drive`'s times are tested against the Gregorian calendar, and its misses against unit vectors, even for beams that are nearly opposite. src/drive_model.tests has a plain version of `drive`, and test/drive.sh checks long tracks with awk.
- Tests check which other lines and options are refused, and the reasons, warnings, line numbers and summary. src/convert_model.tests has a plain version of `convert` that the tests compare it with.
- The rest of `bench` is only tested, including that it refuses a track that's cut short, or a sample that runs into a `#`.

The longer proofs are in src/proofs/. `stet prove --list-claims` lists every claim.

## Finding your way in the code
The code is in src/. Each module's tests are beside it, and test/ has the scripts that run the built program.

- main.stet runs a command and gives its exit code. command_line.stet has the options, and each command has a module, such as convert_command.stet.
- Every command gets its track from reading.stet. pieces.stet cuts the track into pieces of whole lines for all cores, and scanner.stet reads their samples. track.stet defines what a line means.
- For `convert`, conversion.stet turns a piece into rows, keyholes.stet finds its keyholes, plan.stet joins the pieces and convert_report.stet words the warnings.
- For `drive`, course.stet follows those rows by the rules in drive.stet, and drive_report.stet words its rows and warnings. The angles that a target wants are an `Axes`, and those that the mount is driven to are a `Pose`.

The kernel uses no floats or heap. `plain_convert` in kernel.stet defines its answers, with 7 KB of tables, 128-bit products and two divisions. Its sines are in circle.stet, its arctangents are in polar.stet, and axis_ends.stet finds the ends of the lower axis. Two faster estimates leave it only the samples that could round either way, which is about one in 20. estimate.stet takes one sample, with 66 KB more of tables, and block_kernel.stet takes a block.
