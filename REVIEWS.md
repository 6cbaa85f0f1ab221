# Reviews

## 2027-01-09, at 3474279
**No bug found.**

### What I tried
- About 22,000 random drawings on random machines, from the least to the most speed, acceleration, delay and `settle`, each without `--split` and with two prices. A separate exact model replayed the printed sweeps. The dots and their powers, full speed, the bed, the waits, the estimate, the seams and their price, the protected areas and the picture's dots all agreed, as did 1,100 refusals.
- The edges of the run-up, the bed, `settle` and `--split`. Odd text: a byte order mark, Latin-1, control characters, and numbers such as `1e2`, `.5` and `1,500`. The two files swapped, and the sweeps piped back in as artwork.
- Outputs that are an input, each other, a hard link, a named pipe, a folder or a full disk.
- About 200 large jobs: stipples, grids, mazes, honeycombs, hatching, a spiral, a dither, and README.md's halftone and comb. None panicked.

### For the owner to decide
README.md or NOTES.md allows each of these, but they could cost a user wood or time.

1. **A thin line can vanish with no warning.** With examples/shop.machine, `rect 50 100.06 200 0.08 50` burns nothing and exits with 0. At x = 110.01, the same line is burned. Among other shapes, only the picture would show that it's missing. Should a shape that holds no dot get a warning?
2. **A failed run can leave a new picture beside old sweeps.** Save a job with `-o job -p burn.svg`. Then run other artwork with `-o missing/job -p burn.svg`. It exits with 3 and says why, but burn.svg has been replaced, and no longer shows `job`. Should neither be saved unless both can be?
3. **A dashed line can make a row of marks take far longer.** Use `bed 600 400`, `dot 0.1`, `speed 100`, `acceleration 5000` and `delay 250`. Twenty marks, `rect 60 X 20 1 2` for X = 20, 48, … 552, take 34.8 s. Fourteen dashes above them, `rect 60 X 10 38 0.2` for X = 20, 60, … 540, take 11.7 s. In one file they take 1 min 55 s, even with `--split 0`, which is 2.5 times as long as the two jobs in turn. It's the worst that I found, and on the shop's machine no such layout lost more than 3%. Is that good enough?
4. **Splitting a large maze can take a minute or more to plan,** with nothing printed meanwhile. Use `bed 1300 900`, `dot 0.05`, `speed 50`, `acceleration 5000` and `delay 250`. With `--split 10`, the maze below took 64 s, for 496 passes and a job of 13 hours. Thirteen others like it took from 12 to 101 s. The one that I timed without `--split` took 0.3 s. README.md warns of such waits only for a thousand passes.

   ```python
   import random
   random.seed(6)
   for x in range(20, 1270, 10):
       for y in range(10, 890, 10):
           print("rect 60", *((x, y - 0.2, 10, 0.4) if random.random() < 0.5 else (x - 0.2, y, 0.4, 10)))
   ```

## 2027-01-09, at 26263f1
**No bug found.** This second review looked where the one above didn't.

### What I tried
- The rules that are proved only of the planner's outline, on the printed sweeps. For 4,000 random drawings, without `--split` and with two prices, a separate model joined every two passes (about 900,000 pairs), by each route and in either place. Each join lost more than its seams' price. No stretch was divided, and no island was parted without `--split`.
- One change at a time, on 2,500 layouts of frames, rings, bars and marks for the shop's machine. A higher price, a longer `settle` or a `whole` line never made a job shorter by more than about 1%. Mirroring saved at most 10%.
- About 230 large jobs of other kinds: living hinges, sunbursts, trees, string art, bar codes, 50,000 overlapping circles and a polygon of 200,000 corners. None panicked. The slowest to plan was a sunburst of 720 rays on the machine of item 4 above: 26 s, or 43 s with `--split 10`.
- Stopping the command with INT, TERM and KILL while it saves, and two runs saving the same files at once. Each file was the old one or whole. A stop between the two saves leaves a new picture beside old sweeps, as in item 2 above.
- `-`, /dev/stdin, /dev/stdout, /dev/stderr and `<(…)` as files, and closed streams. UTF-16, NULs, a no-break space, a byte order mark in mid-file, a polygon cut short and file names that aren't UTF-8.
- How much of the burn the seams' marks cover, from the picture's numbers. I didn't look at a picture in a viewer.

### For the owner to decide
The tickets or NOTES.md allow each of these. The numbers go on from those above.

5. **The head can cross the bed within a pass, and then doesn't wait.** Add `settle 1500` to examples/shop.machine, and engrave `rect 60 20 5 20 10` and `rect 60 560 385 20 10`. That's one pass, so the head goes from (5, 14.95) to (545, 385.05) and sweeps at once. This is the trip after which the ticket says that rows come out wavy. A longer `settle` can make it worse, since the planner joins passes to save their waits. With `rect 60 560 100 20 10` and `rect 60 20 200 20 10` as well, `settle 1500` leaves one trip across the bed with no wait, and `settle 5000` leaves all three. Should a long trip always start a new pass?
6. **The seams' marks can hide the burn.** On a 600 mm bed, each is solid red and at least 6 mm square. Take the shop's machine with `speed 50` and `acceleration 5000`, and a 5 mm grid: `rect 60 N 100 0.3 100.3` and `rect 60 100 N 100.3 0.3` for N = 100, 105, … 200. With `--split 1`, red covers 97% of the burned dots, and with `--split 0` all of them. So the picture shows neither the burn nor just where the seams fall. Should the marks be see-through, or outlines?
7. **Artwork that's just within the limits can be refused,** because its dots reach past them. On the shop's machine with `dot 0.08`, `rect 60 15 10 20 10` has the 15 mm of run-up that README.md asks for, but is refused as starting at x = 14.96. With `dot 0.15`, `rect 60 100 390 20 10` ends at the bed's edge, but "goes off the bed". Nothing is spoiled, but neither message says that it's the dots that stick out. Should they?
