# Notes

## Open questions
None.

## Rules that must always hold
1. Every dot that I drew is burned exactly once, at its power, and nothing else is burned.
2. The beam is only lit while the head is at full speed.
3. Sweeps to the left and sweeps to the right line up, whatever the firing delay.
4. The head never leaves the bed.
5. Islands are engraved separately only when that makes the estimated job shorter.
6. The picture, the seams that I'm told of and the time estimate are exactly those of the sweeps that I was given. The head waits once before every pass and after every jump, and nowhere else, and the estimate counts each wait once.
7. Each stretch is burned by one sweep, and no seam runs through an area that I protected.
8. Splitting never lengthens my job, and saves more than I asked for each seam.
9. My job has a warning exactly when a shape holds no dot.
10. With both `--out` and `--picture`, an output that can't be written never leaves me a picture and sweeps of different jobs.

## Other rules
The two files:
- A line ends with LF, CR LF or CR.
- The message for an unknown line names every kind of line that its file may have.

Dots:
- A center that's exactly on a straight edge goes to the shape on its right or below it. One on a circle's rim is inside.
- A polygon that crosses itself is filled by the even-odd rule.
- A shape may hang over the bed, as long as none of the dots that are left to burn do. A dot that's partly off the bed is off it.
- The grid of dots goes on past the bed. So a shape that's off the bed, and has power 0 or is erased, gets the warning only if it's too thin as well.
- Dots that touch, even at a corner or with different powers, are one island.
- Artwork with no dots is a job with no passes, which takes no time.

The head:
- It stops at the end of every sweep and every move. Moves use the engraving speed and acceleration on each axis, both axes at once. The estimate rounds each move up to a microsecond.
- A sweep runs along the middle of its row, rounded down to a micrometer.
- A sweep leaves the same room at both ends, since any row may be swept in either direction. So with a slow beam, it ends with more room than it needs to brake.
- The delay is the same for switching on and off, and switches that are still pending don't get in each other's way.
- A wait is always the whole `settle`, however short the trip to a pass.

Splitting:
- With `--split`, a job may get shorter with no seams, by regrouping whole islands. Its summary then gives the time without the option too.
- A protected area holds the dots that a rectangle with its numbers would. A seam may lie along an area's edge, or between two areas.
- In the picture, a seam's line reaches half a dot past each end. Its mark reaches a 200th of the bed's longer side past it all round, and is a quarter opaque, even where marks overlap.

Saving:
- An output may not be one of the inputs, or the other output, by any name or link. Without `--out`, that includes a file or a pipe that standard output is sent to.
- Each file is saved whole or not at all. With both options, neither is replaced until both outputs are written out, and then the picture goes first. If just one is a stream, the file gets its name after the stream is written. So a reader that stops early leaves that file as it was.
