# Reviews

## 2027-01-07, at 32f5c05
I found no wrong row, lost sample or panic. There's one small bug, in the reason for a refusal.

### What I tried
- 2,400 random tracks of up to 30,000 samples, through `convert` and `drive`, against a model of my own. They mixed both units and mounts, the three forms of time, limits, rates, steps, tolerances, comments and line ends, from files and pipes. Rows, warnings, exit codes and the first bad line all matched. The model stops a step short where README.md says to.
- 33,660 hard targets on both mounts, against 50-digit arithmetic: the 64-bit azimuths nearest to the compass points, at and beside the horizon and the zenith. The largest error was 0.507 µrad.
- Odd times, dates, numbers, options and bytes, a track twice over, and each command's rows as a track.
- A file that's grown, cut, overwritten, renamed over or removed while it's read, also through a link and as standard input. Named, slow and non-blocking pipes, and full or closed outputs.
- 15 million samples through all three commands, a time of 100 MB, and 200 million blank lines. The slowest was `bench`, at 20 s.

### Bug
**A file that changes while it's read can be refused for the wrong reason.** It's minor, since the exit code is 2 and no row is printed. Both cases are races, which I saw on every try.

    seq -f '%.0f 10 45' 15000000 > a.txt
    (echo '# planned again'; cat a.txt) > b.txt

    cp a.txt w.txt; (sleep .03; dd if=b.txt of=w.txt bs=1M conv=notrunc) &
    STET_CORES=1 xymount drive --degrees --x-rate 2 --y-rate 2 w.txt

    wait; cp a.txt w.txt; (sleep .1; truncate -s -2 w.txt) &
    xymount drive --degrees --x-rate 2 --y-rate 2 w.txt

- **Right answer:** `"w.txt": it has changed since it was read`, as for a file that grows. NOTES.md says that a file that changed while it was read is reported as changed.
- **What it did:** the first gave `line 371517: the time isn't later than the one before`, with another line on each run. Neither version of the file has a bad line, so the operator looks for a fault that isn't there. The second gave `"w.txt": it's busy`.

### For the owner to decide
README.md or NOTES.md names each of these, and none counts as a bug.
1. **With `--step`, close samples can stop an axis that's fast enough.** Take a target at azimuth 0 that rises from 20° to 50° in a minute, with `--degrees --x-rate 2 --y-rate 2 --step 100 --tolerance 0.0041`. At 200 samples a second, no row is off target. At 500, Y never moves, and the last row misses by 30°. It does warn, and exits with 1, but doesn't say why. Should such a track be refused, or get its own warning?
2. **`--step` departs from the ticket's rounding to keep a limit or a rate.** With rates of 1060 and a step of 100, `0 0 1570796` and then `1 0 1569736` give a Y of 1000 and `slewing`, where the ticket's rule gives 1100 and `ok`. This is the open question in NOTES.md. I'd keep it, since 1100 is faster than the rate.
3. **A coarse step can point below the horizon, with no warning.** `0 90 0` with `--degrees --x-limit 92 --step 100000 --tolerance 4.1` gives `0 1600000 0 ok 29204`, which is 1.7° below it. That needs a limit over 90°, and with a step of 100 it's only 4 µrad.
4. **A clear exit doesn't cover what's between or after the samples.** `0 352 3` and then `200 8 3`, in degrees at 2° a second, are both `ok`, though the target passes through the Y keyhole between them. A track that's cut exactly at the end of a line passes as whole too. The tickets accept both.

One more, which only `--help` mentions: `bench` ignores a track that's piped in, and times its made-up passes, unless it's given `-`.
