# sweeps

A laser engraver burns a picture a row of dots at a time, and can spend most of a job crossing bare wood. This command plans a quicker job for a simulated engraver. You give it a description of the machine and some filled shapes. It gives you the sweeps of the head with the times to switch the beam, an estimate of the job's time, and a picture of the simulated burn.

It corrects for the beam's lag, and adds room for the head to reach full speed. It engraves an *island*, which is a set of dots that touch, on its own when that's quicker. If you ask, it also splits hollow shapes between passes.

## A first job
A job needs two files, one for the machine and one for the artwork. From the top of this project, these commands build the program, write both files and plan the job:

```sh
stet build -o tmp/sweeps

cat > tmp/machine <<END
bed 600 400        # width and height, in mm
dot 0.1            # mm across a dot, and between rows
speed 300          # mm/s
acceleration 3000  # mm/s²
delay 250          # µs from switching the beam until it responds
END

cat > tmp/art <<END
rect 70 40 40 100 80                # POWER X Y WIDTH HEIGHT
circle 0 90 80 30                   # POWER X Y RADIUS
polygon 95 500 40 540 120 460 120   # POWER X Y X Y X Y ...
END

tmp/sweeps tmp/machine tmp/art --out tmp/job.txt --picture tmp/burn.svg
```

That prints a summary on standard error:

    1,599 sweeps in 2 passes, about 11 min 55 s (24 min 10 s in one pass)

A *sweep* is one trip of the head along a row, and a *pass* is a group of rows that it sweeps back and forth. Here each of the two islands got a pass of its own.

The sweeps are now in tmp/job.txt. Without `--out`, they go to standard output. Open tmp/burn.svg to see the burn. More power is darker, the wood that the head swept is pale, and its trips between passes are dashed lines.

For a larger job, try examples/shop.machine, which is the same machine, with examples/coasters.art.

## The machine
The five settings above are all needed. In both files, `#` starts a comment.

If the gantry shakes after a trip, add this line:

    settle 1500        # ms. Without the line, it's 0

The head then stands still at the start of every pass, the first one too, with the beam off. It also does after every *jump*, which is a move within a pass between rows that are more than 10 mm apart, edge to edge. Sideways distance doesn't count. Each pass and each jump then costs a wait, and separations and seams are judged with those. So a longer `settle` can give fewer passes and seams.

## The artwork
Each line is a rectangle, a circle or a polygon, with its power from 0 to 100. Positions are in mm from the top left corner of the bed. A later shape covers an earlier one, and power 0 leaves bare wood, so the circle above cuts a hole in the rectangle.

Leave room at the left and right sides of the bed. A sweep needs a *run-up* at each end, which is 15 mm on the machine above. That's the speed² / (2 × acceleration) that it takes to reach full speed, or as far as the head goes from rest during the delay, if that's more. Artwork that's nearer than that to a side is refused. It isn't slowed, moved or cropped.

A shape burns the dots whose centers are inside it. If a shape of any power holds no dot at all, the job is made without it, and a line before the summary names the first such shape:

    sweeps: art:4: warning: this shape is too thin to hold a dot (and 2 more)

## Splitting hollow shapes
An island is normally burned in one pass, so the head crosses a frame's bare middle on every row. `--split SECONDS` lets one island be shared among passes. That leaves seams, which can show on wood, so SECONDS says what each seam has to save. With `--split 10`, a 540 × 360 mm frame on the machine above gives:

    7,120 sweeps in 2 passes with 2 seams, about 29 min 8 s (2 h 0 min 43 s without --split)

A *stretch* is an unbroken line of dots on one row, whatever their powers, and is never divided. A *seam* is two stretches on neighboring rows that touch, even at a corner, and are in different passes. If the planner finds no job that saves more than SECONDS for each seam, you get exactly the job that you would without the option. The sweeps list the seams, and the picture draws each as a solid red line, one dot thick, in a larger mark that you can see through.

To keep seams out of a place, put any number of these lines anywhere in the artwork:

    whole 20 10 40 40                 # X Y WIDTH HEIGHT

Two touching dots that are both inside the same area are burned in the same pass. An area burns and covers nothing, may lie off the bed, and has no effect without `--split`.

## The sweeps
These are the first and last lines for examples/coasters.art, below a few lines of comments:

    pass 1
    sweep 30.050 62.800 97.200
      run 99750.000 114416.666 90
    sweep 30.150 98.900 61.100
      run 99750.000 125750.000 90
    ...
    time 2202.211431

- A `pass` is a group of islands, or of their pieces, that are swept together, back and forth.
- `wait SECONDS` follows each `pass` line, and comes just before the sweep after each jump, if `settle` is above 0. The head goes to the start of the next sweep, and stands there that long.
- `sweep Y FROM TO` is in mm. The head goes to FROM with the beam off, stops, and then sweeps to TO.
- `run ON OFF POWER` says when to switch the beam, in µs from the start of that sweep, after any wait. The times are already early by the delay.
- `# seam Y FROM TO` comes just before `time`, once for each seam, sorted by Y and then FROM. In mm, Y is the border between the two rows, and the stretches meet from FROM to TO. At a corner, those are equal.
- `time` is the estimate in seconds, from the top left corner and back. Like the summary's times, it includes the waits.

## When a run fails
The exit code is 1 for a mistake in a file or artwork that doesn't fit, 2 for a wrong command line or a file that can't be read, and 3 if an output couldn't be written. A reader that stops early, as `| head` does, ends the run quietly with 141.

With both `--out` and `--picture`, if either can't be written, both files stay as they were, or stay absent. Without `--out`, the picture is saved before the sweeps are printed, and stays even if they're lost.

## Limits
**Numbers**
- Lengths have at most three decimals, and go up to 10000 mm.
- The other numbers are whole. `speed` is from 1 to 10000, `acceleration` from 1 to 1000000, `delay` from 0 to 1000000, `settle` from 0 to 60000, and `--split` from 0 to 86400.

**Artwork**
- Artwork that's just within the limits of the bed and the run-up is refused if its dots reach past them. With `dot 0.08` on the machine above, `rect 60 15 10 20 10` is refused, because its first dot starts at x = 14.96.
- There's no warning for a shape that loses only a thin part, such as the tip of a spike, or most of a slanted hairline. Look at the picture for those.

**The plan**
- The planner may miss the best plan, with `--split` or without. Some artwork takes several times as long as it needs to.
- The planner also tries engraving each band across the bed in turn, which helps a row of marks below a dashed line. It may skip that for artwork with over a thousand islands, or a plan of over 300 passes.

**The time to plan**
- A full-bed halftone of 870,000 shapes takes about 1 s and 470 MB, or 2 s and 630 MB with `--split`.
- A job of more than a thousand passes can take 10 to 15 s.
- Splitting a comb of a thousand slanted teeth takes about 50 s. Splitting a large maze can take a minute or more, and nothing is printed meanwhile.

**Saving**
- A kill or a power cut between the two saves can leave a new picture beside old sweeps, and two runs that save the same files at once can leave one of each. A kill may also leave a hidden, unfinished file, which the next save removes.
- What has gone to a pipe, a terminal or a device can't be taken back.
- If a save fails at its very last step, a file that was already replaced is put back from a copy. If that fails too, the new file is removed where possible, and the message says which file is lost.
- With both outputs named, one whose path goes through a regular file, as in `job/x`, exits with 2 and not 3 if the other doesn't exist yet.

## What is proved, and what is only tested
**Proved,** for any machine and any shapes, of the job that's handed over to be written:
- Every dot that's drawn is burned exactly once, at its power, and no other dot is burned. A shape draws the dots whose centers are inside it, so one that's thinner than a dot may burn nothing. src/drawn.stet has the exact rule.
- A run that succeeds warns exactly when a shape holds no dot, and a run that fails doesn't warn.
- In either direction, after the delay, the beam lights and goes dark within a nanosecond of the side of a dot. The head is at full speed at both moments. A sweep's switches are in order, and none comes before it starts.
- Every sweep starts and ends on the bed.
- Artwork is refused for lack of room if a dot is off the bed or within the run-up of a side, and only then. No shorter run-up would let the beam light at full speed.
- The estimate is the sum of the job's sweeps and moves, from the top left corner and back, and one wait for each pass and each jump. Each sweep or move counts as the least whole number of microseconds in which the head can make it.
- The picture is made from that same job, and from the simulator's burn of it.
- With `--split`, the job is exactly the one without it, or is shorter by more than SECONDS for each seam.
- With `--split`, its list of seams has every place where stretches in different passes touch, once each and in order, and nothing else.

**Proved of the planner's outline** of the job, which has each pass's rows, route and seams. That the real job matches this outline is only tested.
- Without `--split`, there are several passes only if that's quicker than one, counting the waits and the travel.
- Joining any two passes would make the job longer. With `--split`, it would add more than SECONDS for each seam between them. This covers putting the joined pass where either one was, with the other passes unchanged.

All these proofs start from the machine and the shapes as they were read, and stop before the job becomes text. They take the head to move as NOTES.md says. They don't say that the command finishes, or that it never panics.

**Checked on every run,** before anything is written:
- Before any splitting, a job of several passes has to be shorter, by its real sweeps, than the time for one pass. It's proved that no single back-and-forth pass over all the rows beats that time.
- With `--split`, the command stops if a stretch is divided between passes, or a seam runs through a protected area. It's proved that in a job that gets past this, each stretch is burned by one sweep, and two touching dots in the same area are burned in the same pass.
- A simulator with its own arithmetic follows the whole job. The command stops unless every rasterized dot is burned exactly once, at its power, in line and at full speed, with nothing else burned and the head on the bed. It's proved that neither output is made without this check. The simulator itself is only tested.

**Only tested:**
- Reading the two files, and never writing an output over an input or the other output.
- Saving both outputs or neither, on a disk that fails at each step or fills up.
- The warning's words, with its line and its count.
- Finding the islands, and keeping each in one pass without `--split`.
- Writing the summary, the sweeps and the picture. That includes the seams, and one `wait` line at the start of each pass, after each jump and nowhere else. The tests read the sweeps and the picture back, and compare them with the job.
- How quick the job is. With no wait, it's within 2% of the best on the tests' layouts of four islands. On their rows of marks, it's within 5% of engraving each mark in turn. Two or three rows of marks and dashes take no longer than their own jobs in turn. With `--split`, test/split.py sets a time to beat for some frames, a ring and a ruler.

## Working on it
Start at `run` in src/main.stet, which goes from the two files to the outputs. The top of src/planner.stet lists the planner's steps, and NOTES.md has the rules that a change has to keep. To check a change, run `stet prove --thorough` and then `stet test --thorough --scripts`.
