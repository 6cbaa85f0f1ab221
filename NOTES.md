# Notes

## Open questions
- **What should happen to artwork so near the side of the bed that the head can't reach full speed?** It can't be burned at full speed without leaving the bed, and SPEC.md allows neither. The job is refused. It isn't slowed, moved or cropped.
- **May one connected shape be cut up?** SPEC.md speaks only of separate islands, so it's never cut, and the head still sweeps across the middle of a hollow frame.
- **Which power does a dot get where shapes overlap?** That of the last shape in the file, as in a drawing program.
- **How hard should the planner look for separations?** SPEC.md only says when islands mustn't be separated. The planner only takes a cut that pays at once, and can miss a much better plan. At 20 mm/s and 20,000 mm/s², 40 tick marks that are 4 mm tall and 14 mm apart take 2.5 minutes. With a line above them that spans them all, they stay in one pass, which takes 19 minutes. A wider search would find more, but would make planning slower.
- **What does a separation have to be shorter than?** It's taken to be one pass over everything, and also the same job with two passes joined in the place of either. Moving the joined pass elsewhere in the order isn't tried. That would do as well in about 2% of small random layouts, where it saved up to 0.4%.

## Rules that must always hold
1. Every dot that I drew is burned exactly once, at its power, and nothing else is burned.
2. The beam is only lit while the head is at full speed.
3. Sweeps to the left and sweeps to the right line up, whatever the firing delay.
4. The head never leaves the bed.
5. Islands are engraved separately only when that makes the estimated job shorter.
6. The time estimate and the picture are those of the sweeps that I was given.

## Other rules
- A line of either file ends with LF, CR LF or CR.
- A dot belongs to a shape if its center is inside. So a shape that's thinner than a dot may burn nothing, and there's no warning.
- A center that's exactly on a straight edge goes to the shape on its right or below it. One on a circle's rim is inside.
- A polygon that crosses itself is filled by the even-odd rule.
- A shape may hang over the bed, as long as none of the dots that are left to burn do. A dot that's partly off the bed is off it.
- A sweep leaves the same room at both ends, since any row may be swept in either direction. So with a slow beam, it ends with more room than it needs to brake.
- Artwork with no dots is a job with no passes, which takes no time.
- Dots that touch, even at a corner or with different powers, are one island.
- If it takes as long either way, islands stay together.
- Each separation has to pay for itself: two passes are joined if sweeping them together, in the place of either, is no slower.
- The head stops at the end of every sweep and every move. Moves use the engraving speed and acceleration on each axis, both axes at once.
- The delay is the same for switching on and off, and switches that are still pending don't get in each other's way.
- A sweep runs along the middle of its row, rounded down to a micrometer. The estimate rounds each move up to a microsecond.
- An output may not be one of the inputs, or the other output, by any name or link. Without `--out`, that includes a file or a pipe that standard output is sent to. Each file is saved whole or not at all, the picture first.
- The limits on lengths, speed, acceleration and delay are far past any gantry engraver's. They keep the arithmetic exact.
