# Reviews

## 2027-01-08, at 4cc30f6

**No bug found.**

### What I tried

- A fresh model, written from README.md after reading the code, against the built program on about 23,000 random garages of up to three levels, and 14,000 closures with and without `--keep-signs`. The signs, traps, unusable spaces, unmatched ramps, work orders and exit codes agreed. `--keep-signs` left some 3,700 signs alone and listed some 560 to break a circle. No driver looped, and each of those 560 was needed. The model didn't check "Gaps in the drawing".
- Odd text: CR LF, a byte order mark, stray line breaks, terminal codes, level names that look alike, rows that look like headings, `x` for `X`, the same drawing twice, and a report fed back in.
- Files: a drawing cut short at every byte, a link, a folder, a name that isn't UTF-8, two pipes, a slow pipe, the two drawings swapped, and a full or closed standard output.
- Size: 50,000 levels, 360,000 spaces, a ramp with 100,000 ends, 100,000 loose loops, and 10,000 circles for `--keep-signs`. None took over 3 seconds.

### For the owner to decide

The program does what README.md and NOTES.md say in each of these, but they could hurt somebody. In the drawings, `/` stands for a line break.

1. **Closing a lane with `#` can send drivers the wrong way, with exit code 0.** In `Level 1/...S/I>++>O/..Ov/...v/...v/...O`, put `#` over the `>` before the east exit. The driver who leaves the space is now told "turn right", which is west along the eastbound lane. With `X` it's "straight on". `--usual` refuses this slip. Should staff always use `--usual` for a closure?
2. **Cars in spaces that "can still leave" get no "no entry" signs.** Take `Level 1/..PP/I>>>+>O/....v/....v/....O`, and close the entrance and the second `v` with `--usual`. The order has no "no entry going south", so a parked driver who turns right meets the barrier and has no way out. Following the exit sign is safe. Should those drivers count too?
3. **A barrier can hide a mistake, with exit code 0.** `Level 1/I>+Xa/..O/Level 2/I>+Xa/..O` passes, though with `>` for each `X` the ramp has arrows into both ends. `Level 1/I>>>>O/..vX/..v` passes too, though without the `X` it's listed as missing a `+`. Should a report say where it had to guess?
4. **Two signs can add up to a U-turn.** In `Level 1/I>>+>>>>>O/O<<+<<I`, a driver from the west is told "turn right" at two junctions that touch, and goes back along the next lane. Each turn is allowed, but rule 2 in NOTES.md says no U-turns. Is there room for that turn?
5. **An exit that nothing leads to isn't listed,** if there's another. `Level 1/.PP/I>>>>>>>>O/...O` gives 0, and the lower exit, whose `+` was forgotten, is ignored. Should that be a gap in the drawing?
6. **`--keep-signs` lists some signs that its ticket would leave alone,** as the top of NOTES.md asks. I ran README.md's example, where leaving the first sign would send drivers round forever. SPEC.md forbids that, so I'd keep the exception.

## 2027-01-08, at 5dd0825

**One small bug found.** This review looked where the one above didn't.

### Bug: a `+` that nothing leads into isn't listed if it touches a working ramp

A fork to a second exit has its `+` beside the lane, and not in it, just where the lane goes onto a ramp:

```
Level 1
.PP
I>>>a
....+
....v
....O
Level 2
a>>O
```

**The right answer** is exit code 1, with "Level 1, line 4, column 5: nothing leads into this junction. Is the + out of its lane?" under "Gaps in the drawing". NOTES.md says that such a junction is listed "unless it begins beside a barrier or after a ramp". There's no barrier, and this isn't after the ramp: cars go onto it here, and come off on level 2. With line 3 as `I>>>>a`, the program gives just that answer.

**The program** prints only "2 levels, 2 spaces, 2 usable." and exits with 0. So the fork gets no sign, and nobody is told. `--usual` accepts the drawing too. With `X` over the first `a`, it says to shut the entrance and that the cars can't leave, though with the fork drawn as `I>>>+>a` both spaces stay usable.

A stray `+` also passes beside the end where cars come off, though they leave by its arrow and never reach the `+`: `Level 1/.PP/I>>>a/Level 2/a>>O/+/v`, where `/` stands for a line break.

### What I tried

- A fresh model of "Gaps in the drawing" and of the open sides that `--spaces` lists, written after reading the code, on 20,000 random garages with some 34,000 gaps. It differed on 168 garages, all by the bug above.
- Each of those garages turned a quarter turn, with its levels in reverse order. The signs, traps, ramps, spaces, number of gaps and exit code agreed. `--spaces` only ever added to the end of the report.
- Some 35 odd command lines: empty, repeated and misspelt options, two files, and files named like options. Level names such as `-1`, `+1` and `1.5`, and README.md's advice for mending its example.
- A drawing typed at a terminal, a closed standard input, a full or closed standard error, a non-blocking pipe, and a reader that waits 75 seconds. `--help` to a full disk gives 101, which README.md doesn't list, but no report is lost.
- Very long answers: 200,000 traps, and 100,000 each of entrances to shut, no entry signs and lines of `--spaces`. None took over 4 seconds or 280 MB.

### For the owner to decide

The program does what README.md says in each of these, but they could hurt somebody. The numbers go on from the review above.

7. **An `X` that misses its square is ignored without a word.** With `Level 1/.PP/I>>+>O/...v/...v/...O` as the usual drawing, put `X` just after the east exit, and not over it. The order is only "Usable spaces: 2 of 2.", with exit code 0, so the sign still points to the exit that staff meant to close. Should an `X` over a wall get a warning?
8. **A sign can point into the side of an exit.** In `Level 1/.PP/I>>+>>v/...O<<<`, the exit's lane comes from the east. But the `+` touches it, so the sign says "turn right", across whatever is beside the gate. Should an exit that has its own arrow be joined to a `+` as well?
9. **Without `--usual`, closing a space with `#` can make its neighbour unusable.** `Level 1/I>>>v/.PPPv/....v/....O` passes. With `#` over the middle space, as README.md advises, the last one has no row to follow, so it's listed as unclear, with exit code 1. Should README.md warn of that?
