# sweeps

Turns filled shapes into timed on-off runs for a simulated laser engraver. It corrects for beam lag, adds room to reach full speed, and engraves distant islands on their own when that's quicker. If you ask, it also splits hollow shapes between passes. It writes the sweeps, a time estimate and a picture of the simulated burn.

    stet build -o tmp/sweeps
    tmp/sweeps examples/shop.machine examples/coasters.art --out tmp/job.txt --picture tmp/burn.svg

That prints a summary on standard error:

    4,490 sweeps in 4 passes, about 36 min 42 s (47 min 48 s in one pass)

Without `--out`, the sweeps go to standard output. In the picture, more power is darker, the wood that the head swept is pale, and its trips between passes are dashed lines.

The exit code is 1 for a mistake in a file or artwork that doesn't fit, 2 for a wrong command line or a file that can't be read, and 3 if an output couldn't be written. A reader that stops early, as `| head` does, ends it quietly with 141.

With both `--out` and `--picture`, if either can't be written, both files stay as they were, or stay absent. Without `--out`, the picture is saved before the sweeps are printed, and stays even if they're lost. These things can't be promised:
- A kill or a power cut between the two saves can leave a new picture beside old sweeps, and two runs that save the same files at once can leave one of each. A kill may also leave a hidden, unfinished file, which the next save removes.
- What has gone to a pipe, a terminal or a device can't be taken back.
- If a save fails at its very last step, a file that was already replaced is put back from a copy. If that fails too, the new file is removed where possible, and the message says which file is lost.

## The machine
These five settings are needed. In both files, `#` starts a comment.

    bed 600 400        # width and height, in mm
    dot 0.1            # mm across a dot, and between rows
    speed 300          # mm/s, a whole number up to 10000
    acceleration 3000  # mm/s², a whole number up to 1000000
    delay 250          # µs from switching the beam until it responds, a whole number up to 1000000

Lengths have at most three decimals, and go up to 10000 mm.

If the gantry shakes after a trip, add this line. The head then stands still at the start of every pass, the first one too, with the beam off. It also does after every *jump*: a move within a pass between rows that are more than 10 mm apart, edge to edge. Sideways distance doesn't count.

    settle 1500        # ms, a whole number up to 60000. Without the line, it's 0

Each pass and each jump then costs a wait, and separations and seams are judged with those.

## The artwork
Each line is a shape, with its power from 0 to 100. Positions are in mm from the top left corner of the bed. A later shape covers an earlier one, and power 0 leaves bare wood, so it cuts a hole.

    rect 70 40 280 150 80             # POWER X Y WIDTH HEIGHT
    circle 0 115 320 30               # POWER X Y RADIUS
    polygon 95 300 50 340 120 260 120 # POWER X Y X Y X Y ...

A shape burns the dots whose centers are inside it. If a shape of any power holds no dot at all, the job is made without it, and a line before the summary names the first such shape:

    sweeps: art:4: warning: this shape is too thin to hold a dot (and 2 more)

There's no warning for a shape that loses only a thin part, such as the tip of a spike, or most of a slanted hairline. Look at the picture for those.

A sweep needs a run-up at each end: the speed² / (2 × acceleration) that it takes to reach full speed, or as far as the head goes from rest during the delay, if that's more. It's 15 mm on the machine above. Artwork that's nearer than that to the left or right side is refused.

## Splitting hollow shapes
A connected shape is normally burned in one pass, so the head crosses a frame's bare middle on every row. `--split SECONDS` lets one island be shared among passes. That leaves seams, which can show on wood, so SECONDS says what each seam has to save. It's a whole number from 0 to 86400. With `--split 10`, a 540 × 360 mm frame on the machine above gives:

    7,120 sweeps in 2 passes with 2 seams, about 29 min 8 s (2 h 0 min 43 s without --split)

A *stretch* is an unbroken line of dots on one row, whatever their powers, and is never divided. A *seam* is two stretches on neighboring rows that touch, even at a corner, and are in different passes. If the planner finds no job that saves more than SECONDS for each seam, you get exactly the job that you would without the option. The sweeps list the seams, and the picture draws each as a solid red line, one dot thick, in a larger mark that you can see through.

To keep seams out of a place, put any number of these lines anywhere in the artwork:

    whole 20 10 40 40                 # X Y WIDTH HEIGHT

Two touching dots that are both inside the same area are burned in the same pass. An area burns and covers nothing, may lie off the bed, and has no effect without `--split`.

## The sweeps

    pass 1
    sweep 30.050 62.800 97.200
      run 99750.000 114416.666 90
    sweep 30.150 98.900 61.100
      run 99750.000 125750.000 90
    ...
    time 2202.211431

- A `pass` is a group of islands, or of their pieces, that are swept together, back and forth.
- `wait SECONDS` follows each `pass` line, and comes just before the sweep after each jump, if `settle` is above 0. The head goes to the start of the next sweep, and stands there that long.
- `sweep Y FROM TO` is in mm. The head goes to FROM with the beam off, stops, and then sweeps to TO.
- `run ON OFF POWER` says when to switch the beam, in µs from the start of that sweep, after any wait. The times are already early by the delay.
- `# seam Y FROM TO` comes just before `time`, once for each seam, sorted by Y and then FROM. In mm, Y is the border between the two rows, and the stretches meet from FROM to TO. At a corner, those are equal.
- `time` is the estimate in seconds, from the top left corner and back. Like the summary's times, it includes the waits.

## How sure it is
**Proved,** for any machine and any shapes, of the job that's handed over to be written:
- Every dot that's drawn is burned exactly once, at its power, and no other dot is burned. A shape draws the dots whose centers are inside it, so one that's thinner than a dot may burn nothing. src/drawn.stet has the exact rule.
- A run that succeeds warns exactly when a shape holds no dot, and a run that fails doesn't warn.
- In either direction, after the delay, the beam lights and goes dark within a nanosecond of the side of a dot. The head is at full speed at both moments. A sweep's switches are in order, and none comes before it starts.
- Every sweep starts and ends on the bed.
- Artwork is refused for lack of room if a dot is off the bed or within the run-up of a side, and only then. No shorter run-up would let the beam light at full speed.
- The estimate is the sum of the job's sweeps and moves, from the top left corner and back, and one wait for each pass and each jump. Each sweep or move counts as the least whole number of microseconds in which the head can make it.
- The picture is made from that same job, and from the simulator's burn of it.
- With `--split`, the job is exactly the one without it, or is shorter by more than SECONDS for each seam.
- With `--split`, its list of seams has every place where stretches in different passes touch, once each and in order, and nothing else.

**Proved of the planner's outline** of the job, which has each pass's rows, route and seams. That the real job matches this outline is only tested.
- Without `--split`, there are several passes only if that's quicker than one, counting the waits and the travel.
- Joining any two passes would make the job longer. With `--split`, it would add more than SECONDS for each seam between them. This covers putting the joined pass where either one was, with the other passes unchanged.

All these proofs start from the machine and the shapes as they were read, and stop before the job becomes text. They take the head to move as NOTES.md says. They don't say that the command finishes, or that it never panics.

**Checked on every run,** before anything is written:
- Before any splitting, a job of several passes has to be shorter, by its real sweeps, than the time for one pass. It's proved that no single back-and-forth pass over all the rows beats that time.
- With `--split`, the command stops if a stretch is divided between passes, or a seam runs through a protected area. It's proved that in a job that gets past this, each stretch is burned by one sweep, and two touching dots in the same area are burned in the same pass.
- A simulator with its own arithmetic follows the whole job. The command stops unless every rasterized dot is burned exactly once, at its power, in line and at full speed, with nothing else burned and the head on the bed. It's proved that neither output is made without this check. The simulator itself is only tested.

**Only tested:**
- Reading the two files, and never writing an output over an input or the other output.
- Saving both outputs or neither, on a disk that fails at each step or fills up.
- The warning's words, with its line and its count.
- Finding the islands, and keeping each in one pass without `--split`.
- Writing the summary, the sweeps and the picture. That includes the seams, and one `wait` line at the start of each pass, after each jump and nowhere else. The tests read the sweeps and the picture back, and compare them with the job.
- How quick the job is, since the planner may miss the best plan. With no wait, its job is within 2% of the best on the tests' layouts of four islands. On their rows of marks, it's within 5% of engraving each mark in turn. Two or three rows of marks and dashes take no longer than their own jobs in turn. The planner may skip that comparison for artwork with over a thousand islands, or a plan of over 300 passes. Other artwork can take several times as long as it needs to. With `--split`, test/split.py sets a time to beat for some frames, a ring and a ruler.

A full-bed halftone of 870,000 shapes takes about 1 s and 470 MB, or 2 s and 630 MB with `--split`. A job of more than a thousand passes can take 10 to 15 s to plan, and splitting a comb of a thousand slanted teeth takes about 50 s.
