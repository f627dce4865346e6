# Reviews

## 2027-01-08, at 4cc30f6

**No bug found.**

### What I tried

- A fresh model, written from README.md after reading the code, against the built program on about 23,000 random garages of up to three levels, and 14,000 closures with and without `--keep-signs`. The signs, traps, unusable spaces, unmatched ramps, work orders and exit codes agreed. `--keep-signs` left some 3,700 signs alone and listed some 560 to break a circle. No driver looped, and each of those 560 was needed. The model didn't check "Gaps in the drawing".
- Odd text: CR LF, a byte order mark, stray line breaks, terminal codes, level names that look alike, rows that look like headings, `x` for `X`, the same drawing twice, and a report fed back in.
- Files: a drawing cut short at every byte, a link, a folder, a name that isn't UTF-8, two pipes, a slow pipe, the two drawings swapped, and a full or closed standard output.
- Size: 50,000 levels, 360,000 spaces, a ramp with 100,000 ends, 100,000 loose loops, and 10,000 circles for `--keep-signs`. None took over 3 seconds.

### For the owner to decide

The program does what README.md and NOTES.md say in each of these, but they could hurt somebody. In the drawings, `/` stands for a line break.

1. **Closing a lane with `#` can send drivers the wrong way, with exit code 0.** In `Level 1/...S/I>++>O/..Ov/...v/...v/...O`, put `#` over the `>` before the east exit. The driver who leaves the space is now told "turn right", which is west along the eastbound lane. With `X` it's "straight on". `--usual` refuses this slip. Should staff always use `--usual` for a closure?
2. **Cars in spaces that "can still leave" get no "no entry" signs.** Take `Level 1/..PP/I>>>+>O/....v/....v/....O`, and close the entrance and the second `v` with `--usual`. The order has no "no entry going south", so a parked driver who turns right meets the barrier and has no way out. Following the exit sign is safe. Should those drivers count too?
3. **A barrier can hide a mistake, with exit code 0.** `Level 1/I>+Xa/..O/Level 2/I>+Xa/..O` passes, though with `>` for each `X` the ramp has arrows into both ends. `Level 1/I>>>>O/..vX/..v` passes too, though without the `X` it's listed as missing a `+`. Should a report say where it had to guess?
4. **Two signs can add up to a U-turn.** In `Level 1/I>>+>>>>>O/O<<+<<I`, a driver from the west is told "turn right" at two junctions that touch, and goes back along the next lane. Each turn is allowed, but rule 2 in NOTES.md says no U-turns. Is there room for that turn?
5. **An exit that nothing leads to isn't listed,** if there's another. `Level 1/.PP/I>>>>>>>>O/...O` gives 0, and the lower exit, whose `+` was forgotten, is ignored. Should that be a gap in the drawing?
6. **`--keep-signs` lists some signs that its ticket would leave alone,** as the top of NOTES.md asks. I ran README.md's example, where leaving the first sign would send drivers round forever. SPEC.md forbids that, so I'd keep the exception.
