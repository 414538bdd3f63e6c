# Reviews

## 2027-01-07, at 32f5c05
I found no wrong row, lost sample or panic. There's one small bug, in the reason for a refusal.

### What I tried
- 2,400 random tracks of up to 30,000 samples, through `convert` and `drive`, against a model of my own. They mixed both units and mounts, the three forms of time, limits, rates, steps, tolerances, comments and line ends, from files and pipes. Rows, warnings, exit codes and the first bad line all matched. The model stops a step short where README.md says to.
- 33,660 hard targets on both mounts, against 50-digit arithmetic: the 64-bit azimuths nearest to the compass points, at and beside the horizon and the zenith. The largest error was 0.507 µrad.
- Odd times, dates, numbers, options and bytes, a track twice over, and each command's rows as a track.
- A file that's grown, cut, overwritten, renamed over or removed while it's read, also through a link and as standard input. Named, slow and non-blocking pipes, and full or closed outputs.
- 15 million samples through all three commands, a time of 100 MB, and 200 million blank lines. The slowest was `bench`, at 20 s.

### Bug
**A file that changes while it's read can be refused for the wrong reason.** It's minor, since the exit code is 2 and no row is printed. Both cases are races, which I saw on every try.

    seq -f '%.0f 10 45' 15000000 > a.txt
    (echo '# planned again'; cat a.txt) > b.txt

    cp a.txt w.txt; (sleep .03; dd if=b.txt of=w.txt bs=1M conv=notrunc) &
    STET_CORES=1 xymount drive --degrees --x-rate 2 --y-rate 2 w.txt

    wait; cp a.txt w.txt; (sleep .1; truncate -s -2 w.txt) &
    xymount drive --degrees --x-rate 2 --y-rate 2 w.txt

- **Right answer:** `"w.txt": it has changed since it was read`, as for a file that grows. NOTES.md says that a file that changed while it was read is reported as changed.
- **What it did:** the first gave `line 371517: the time isn't later than the one before`, with another line on each run. Neither version of the file has a bad line, so the operator looks for a fault that isn't there. The second gave `"w.txt": it's busy`.

### For the owner to decide
README.md or NOTES.md names each of these, and none counts as a bug.
1. **With `--step`, close samples can stop an axis that's fast enough.** Take a target at azimuth 0 that rises from 20° to 50° in a minute, with `--degrees --x-rate 2 --y-rate 2 --step 100 --tolerance 0.0041`. At 200 samples a second, no row is off target. At 500, Y never moves, and the last row misses by 30°. It does warn, and exits with 1, but doesn't say why. Should such a track be refused, or get its own warning?
2. **`--step` departs from the ticket's rounding to keep a limit or a rate.** With rates of 1060 and a step of 100, `0 0 1570796` and then `1 0 1569736` give a Y of 1000 and `slewing`, where the ticket's rule gives 1100 and `ok`. This is the open question in NOTES.md. I'd keep it, since 1100 is faster than the rate.
3. **A coarse step can point below the horizon, with no warning.** `0 90 0` with `--degrees --x-limit 92 --step 100000 --tolerance 4.1` gives `0 1600000 0 ok 29204`, which is 1.7° below it. That needs a limit over 90°, and with a step of 100 it's only 4 µrad.
4. **A clear exit doesn't cover what's between or after the samples.** `0 352 3` and then `200 8 3`, in degrees at 2° a second, are both `ok`, though the target passes through the Y keyhole between them. A track that's cut exactly at the end of a line passes as whole too. The tickets accept both.

One more, which only `--help` mentions: `bench` ignores a track that's piped in, and times its made-up passes, unless it's given `-`.

## 2027-01-07, at 5fa580e
A second review of the same code, of what the one above left out. I too found no wrong row or lost sample. There's one small bug, in README.md's figures for memory.

### What I tried
- 12,000 tracks whose lines share one shape, with a byte or two changed. The fast reader and the plain one gave the same rows and refusals.
- 6,000 tracks with the edge of a 256 KB piece at or beside a chosen line, which was mostly a bad one. Each gave the same output as when it fits in one piece.
- 400,000 targets in degrees, beside a half microradian and up to 27 turns either way. All were rounded as my own arithmetic rounds them.
- 100 tracks of 20,000 samples under valgrind, which hides AVX-512, and 15 million samples with `STET_CORES` at 1, 2, 3 and 64. The output was the same.
- Signals while it reads and prints, a terminal's Ctrl-D and hang-up, a socket that's reset, a slow reader, odd file names, UTF-16, and rows appended to their own track. Also low limits on memory, file size, open files and the stack.
- `bench` on 1 to 100,000 samples, whose counts and largest errors matched `convert`'s wherever I compared them. And README.md's figures for time and memory, on made-up passes with steady and uneven times.

### Bug
**Some steady tracks take several times the memory that README.md gives.** It's minor, since they still finish in about a second.

    seq -f '%.2f 10 45' 0 0.25 3750000 > t.txt
    xymount convert --degrees t.txt > /dev/null

- **Right answer:** under 30 MB at its peak. README.md gives that for 15 million lines, at about a byte a row, "if the passes are smooth and the times steady". It gives about 50 MB for `drive`.
- **What it did:** 124 MB, and 143 MB for `drive`. With samples 0.2 s apart and not 0.25, they take 13 and 26 MB. On smooth passes, `convert` took 23 MB with samples 0.01, 0.02, 0.05 or 30 s apart, but 151 to 192 MB at 0.125, 0.25, 1.5 or 15 s.

### For the owner to decide
None of these counts as a bug. Each follows from something that README.md or NOTES.md says.
1. **A track that's cut in mid-line passes if another is added to it that starts with a comment,** as examples/pass.txt does. That can happen with `cat`, or a planner that dies and is run again with `>>`. Here `60 10 45` has lost its last digit, and its row is `60 1187972 1382951 ok 0`, which is 41° from the target. There's no warning, and the exit code is 0. Should a `#` that touches a number be refused?

       printf '0 10 44\n60 10 4' > cut.txt; printf '# second pass\n3600 10 45\n' > next.txt
       cat cut.txt next.txt | xymount drive --degrees --x-rate 2 --y-rate 2

2. **`drive` loses a pass that rises due south from elevation 0, though it follows the same pass due north.** X should be 0 throughout. But 180° is rounded to whole µrad, so the first row's X is -90°, and X takes 45 s to come back. It warns that 44 rows are off target, by up to 8.6°. At azimuth 0, or without the first sample, none is. With the default limits it's 43 rows against 10, and an east-west mount does this at both 90° and 270°. README.md says of this rounding that "the beam hardly moves", which only holds for `convert`. Should X be 0 at both ends of the lower axis?

       seq 0 60 | awk '{ print $1, 180, $1 / 2 }' |
         xymount drive --degrees --x-rate 2 --y-rate 2 --x-limit 90 --y-limit 90 --tolerance 0.01

3. **A run that's stopped while it prints leaves part of the track,** despite rule 5 in NOTES.md. After SIGINT or SIGTERM, `convert`'s pipe ended in `182.07 1308262 -11872`, whose Y has lost two digits. `drive` can also run out of memory after its first rows, since its warnings pile up as it prints. With 2.6 million warnings and `ulimit -d 100000`, it printed under 700,000 of 15 million rows, and exited with 102, which README.md doesn't list. So whatever feeds the mount should wait for an exit code of 0 or 1.
