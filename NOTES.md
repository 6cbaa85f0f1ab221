# Notes

## Open questions
- **What should happen to artwork so near the side of the bed that the head can't reach full speed?** It can't be burned at full speed without leaving the bed, and SPEC.md allows neither. The job is refused. It isn't slowed, moved or cropped.
- **May one connected shape be cut up?** SPEC.md speaks only of separate islands, so it's never cut, and the head still sweeps across the middle of a hollow frame.
- **Which power does a dot get where shapes overlap?** That of the last shape in the file, as in a drawing program.

## Rules that must always hold
1. Every dot that I drew is burned exactly once, at its power, and nothing else is burned.
2. The beam is only lit while the head is at full speed.
3. Sweeps to the left and sweeps to the right line up, whatever the firing delay.
4. The head never leaves the bed.
5. Islands are engraved separately only when that makes the estimated job shorter.
6. The time estimate and the picture are those of the sweeps that I was given.
