# Reviews

## 2027-01-09, at 3474279
**No bug found.**

### What I tried
- About 22,000 random drawings on random machines, from the least to the most speed, acceleration, delay and `settle`, each without `--split` and with two prices. A separate exact model replayed the printed sweeps. The dots and their powers, full speed, the bed, the waits, the estimate, the seams and their price, the protected areas and the picture's dots all agreed, as did 1,100 refusals.
- The edges of the run-up, the bed, `settle` and `--split`. Odd text: a byte order mark, Latin-1, control characters, and numbers such as `1e2`, `.5` and `1,500`. The two files swapped, and the sweeps piped back in as artwork.
- Outputs that are an input, each other, a hard link, a named pipe, a folder or a full disk.
- About 200 large jobs: stipples, grids, mazes, honeycombs, hatching, a spiral, a dither, and README.md's halftone and comb. None panicked.

### For the owner to decide
README.md or NOTES.md allows each of these, but they could cost a user wood or time.

1. **A thin line can vanish with no warning.** With examples/shop.machine, `rect 50 100.06 200 0.08 50` burns nothing and exits with 0. At x = 110.01, the same line is burned. Among other shapes, only the picture would show that it's missing. Should a shape that holds no dot get a warning?
2. **A failed run can leave a new picture beside old sweeps.** Save a job with `-o job -p burn.svg`. Then run other artwork with `-o missing/job -p burn.svg`. It exits with 3 and says why, but burn.svg has been replaced, and no longer shows `job`. Should neither be saved unless both can be?
3. **A dashed line can make a row of marks take far longer.** Use `bed 600 400`, `dot 0.1`, `speed 100`, `acceleration 5000` and `delay 250`. Twenty marks, `rect 60 X 20 1 2` for X = 20, 48, … 552, take 34.8 s. Fourteen dashes above them, `rect 60 X 10 38 0.2` for X = 20, 60, … 540, take 11.7 s. In one file they take 1 min 55 s, even with `--split 0`, which is 2.5 times as long as the two jobs in turn. It's the worst that I found, and on the shop's machine no such layout lost more than 3%. Is that good enough?
4. **Splitting a large maze can take a minute or more to plan,** with nothing printed meanwhile. Use `bed 1300 900`, `dot 0.05`, `speed 50`, `acceleration 5000` and `delay 250`. With `--split 10`, the maze below took 64 s, for 496 passes and a job of 13 hours. Thirteen others like it took from 12 to 101 s. The one that I timed without `--split` took 0.3 s. README.md warns of such waits only for a thousand passes.

   ```python
   import random
   random.seed(6)
   for x in range(20, 1270, 10):
       for y in range(10, 890, 10):
           print("rect 60", *((x, y - 0.2, 10, 0.4) if random.random() < 0.5 else (x - 0.2, y, 0.4, 10)))
   ```
