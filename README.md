# Parking Garage Arrow Checker

This command is for staff who have to close part of a one-way parking garage, and put up temporary signs. You draw the garage in a text file. The command finds the places where drivers would be trapped, the spaces that they can't reach or leave and the ramps that don't match, and says what each junction's exit signs should read. Once you've marked what's closed, it writes a work order, which says which signs to put up or change, and which spaces are lost.

Its main promises are proved for every drawing: the exit signs lead out from every usable space without looping or going against an arrow, a space is called usable only if a driver can both reach it and leave, and every unmatched ramp is found. Reading your drawing and putting the answers into words are only tested. The last section has the details.

## Planning a closure

Build the command in this folder, and run the examples from here too:

    stet build -o garage

### 1. Check the everyday drawing

The file examples/market.txt shows a garage on an ordinary day. Drivers come in at `I`, follow the arrows, choose their way at each `+` and leave at `O`. Each `P` is a parking space.

```
Level 1
  PPPPPPPPP
I>+>>>>>>>>v
  vPPPPPPPPv
  vPPPPPPPPv
  +>>>>>>>>v
  vPPPPPPPPv
  vPPPPPPPPv
O<<<<<<<<<<<
```

Check it like this:

    ./garage examples/market.txt

```
1 level, 41 spaces, 41 usable.

Exit signs
  Level 1, line 3, column 3
    from the west: turn right
    from the space to the north: straight on
  Level 1, line 6, column 3
    from the north: straight on
```

This report lists no problems, so it has just the count of spaces and the everyday signs. If yours lists any, mend the drawing before you go on.

Lines and columns are those of the file, as an editor shows them. North is the top of the page. Left and right are the driver's own, and a driver leaves a space nose first.

### 2. Mark what's closed in a copy

Draw `X` over a closed piece of lane, and `#` over a closed space. The file examples/market-closed.txt has three squares closed:

```
// The west aisle is being painted, and so are two spaces.
Level 1
  ##PPPPPPP
I>+>>>>>>>>v
  vPPPPPPPPv
  XPPPPPPPPv
  +>>>>>>>>v
  vPPPPPPPPv
  vPPPPPPPPv
O<<<<<<<<<<<
```

### 3. Get the work order

Give the everyday drawing after `--usual`, and then the copy:

    ./garage --usual examples/market.txt examples/market-closed.txt

```
Usable spaces: 23 of 41.

No entry signs
  Level 1, line 4, column 3: no entry going south

Signs to change
  Level 1, line 4, column 3
    from the west: straight on (usually turn right)

Spaces lost
  Level 1, line 3, columns 3-4: closed
  Level 1, line 6, columns 4-11: cars can still leave
  Level 1, line 8, columns 4-11: cars can still leave
```

So staff have to put a "no entry" sign at the top of the west aisle, change the exit sign there, and do without 18 spaces.

### 4. For a short closure, change fewer signs

Many signs are listed only because another way out has become shorter. Add `--keep-signs` to leave those alone. The file examples/market-drain.txt closes the west aisle below its second junction:

```
// A drain is being mended in the west aisle.
Level 1
  PPPPPPPPP
I>+>>>>>>>>v
  vPPPPPPPPv
  vPPPPPPPPv
  +>>>>>>>>v
  XPPPPPPPPv
  vPPPPPPPPv
O<<<<<<<<<<<
```

Its full work order changes the signs at both junctions, but drivers who follow the first one can still get out. So this lists only the second:

    ./garage --usual examples/market.txt --keep-signs examples/market-drain.txt

```
Usable spaces: 41 of 41.

Signs to change
  Level 1, line 7, column 3
    from the north: turn left (usually straight on)
```

## Drawing a garage

Begin each level with a line such as `Level 1` or `Level Roof`. Text after `//` is a comment. A line with only a comment counts as an empty row, so a lane doesn't run across it.

| Symbol | Meaning |
|-|-|
| `>` `<` `^` `v` | one-way lane |
| `+` | junction |
| `I` `O` | entrance (in) and exit (out) |
| `P` | parking space |
| `N` `E` `S` `W` | parking space that's open on its north, east, south or west side |
| `X` | barrier: a closed piece of lane |
| any other small letter, or a digit | one end of a ramp |
| `#`, `.` or a blank | wall, pillar, closed space, or nothing |

- **Lanes.** An arrow leads to the square that it points at, unless that's an arrow pointing straight back. Lanes can bend and merge, but they fork only at a `+`. There are no two-way lanes or ramps, so draw two one-way ones.
- **Junctions.** A `+` leads to the arrows that point straight away from it, and to any exit or junction that it touches, but never back the way the driver came. There are no U-turns, here or by pulling into a space, which may be taken.
- **Entrances** lead to the arrows that point straight away from them, and to junctions.
- **Ramps** are one-way. Draw the same letter or digit on two levels, with an arrow pointing into one end and an arrow pointing away from the other, as in `>a` and `a>`. To close one, put a barrier on either arrow. Letters such as `é` and `λ` will do if you run out.
- **Spaces.** A `P` opens onto the lane that it touches. If it touches several, as at the end of a row, it opens the same way as a space next to it whose side is plain. If that doesn't settle it, the space is listed as unclear, and you can draw `N`, `E`, `S` or `W` in its place.
- **Gaps.** "Gaps in the drawing" says if the garage has no entrance or no exit. It then lists, in reading order, each lane, loop, junction and exit that nothing leads into. A stretch of road is listed once, where it begins, and a loop at its first square on the page. A lane is excused if it begins with an arrow that points away from a ramp's end, or that has a barrier behind it or to one side. A junction or an exit is excused if it touches a barrier, or an end that's listed under "Unmatched ramps". A loop is excused if any of its arrows or junctions would be.

## Reports

The file examples/hospital.txt is a drawing that has problems:

```
// The visitor garage, with the middle aisle of level 1 closed for repairs.

Level G
 PPPPPPPPPP
I>>>>>+>>>>>a
 PPPPPvPPPP
 PPPPPvPPPP
O<<<<<<<<<<<b
 PPPPPPPPPP

Level 1
  PPPPPPPPPP
a>+>>>>>>>>v
  vPPPPPPPPv
  vPPPPPPPPv
  +>>>>X>>>v
  vPPPPPPPPv
  vPPPPPPPPv
b<<<<<<<<<<+>c
```

Its report lists them before the signs:

    ./garage examples/hospital.txt

```
2 levels, 80 spaces, 64 usable.

Unmatched ramps
  Level 1, line 19, column 14: ramp c has no other end

Traps
  Level 1, line 16, column 3: no way out after going east from here
  Level 1, line 16, column 7: dead end at a barrier
  Level 1, line 19, column 12: no way out after going east from here
  Level 1, line 19, column 13: dead end at ramp c, which is closed or unmatched

Spaces that can't be used
  Level 1, line 15, columns 4-7: can be reached, but not left
  Level 1, line 15, column 8: blocked by a barrier
  Level 1, line 15, columns 9-11: can be left, but not reached
  Level 1, line 17, columns 4-7: can be reached, but not left
  Level 1, line 17, column 8: blocked by a barrier
  Level 1, line 17, columns 9-11: can be left, but not reached

Exit signs
  Level G, line 5, column 7
    from the west: turn right
    from the space to the north: straight on
  Level 1, line 13, column 3
    from the west: turn right
    from the space to the north: straight on
  Level 1, line 16, column 3
    from the north: straight on
  Level 1, line 19, column 12
    from the north: turn right
```

To mend this garage, move the barrier to the first square of the aisle, at line 16, column 4, so that nobody can turn in. Then draw the other end of ramp c, or rub out the ramp and the arrow before it.

Add `--spaces` to see which side of each space is open as well:

    ./garage --spaces examples/hospital.txt

If you name no file, the command reads the drawing from standard input.

The command exits with 0 if all is well, 1 if it lists any problem, 2 if the drawing or the command line can't be read, and 3 if the report or the help couldn't be written. If a pipe's reader stops early, as `head` does, it ends quietly with 141.

## Work orders

With `--usual`, the everyday drawing is called the usual one, and the marked copy is the main one. Only two differences are allowed, and each closes its square:

- An `X` may go over a lane, junction, space, entrance, exit or ramp's end.
- A `#`, a `.`, a blank or nothing may take the place of a space.

An `X` may cover a wall too (`#`, `.`, a blank or nothing), but only as part of a patch that closes something. A patch is one `X` that the usual drawing doesn't have, with all the others of those that are joined to it by their sides. If a patch lies wholly on walls, the drawings are refused, and the error says that the first such `X` "closes nothing".

A barrier in the usual drawing has to be in the main one too, since a closure can't open anything.

Both drawings need the same level names, in any case, in the same order. Squares are matched by column and by row below their level's heading, so the line numbers may differ.

Nothing is guessed. Which way spaces open, which rows of junctions are one-way and how ramps match all come from the usual drawing. The permitted moves are the usual ones, less those that start on, end on or pass through a closed square.

Names, lines and columns are those of the main drawing. There are up to four sections:

1. **Entrances to shut** lists each entrance that isn't closed, but leads to no exit.
2. **No entry signs** lists each move from a junction or an entrance that takes a driver from having a way out to having none, if a driver who obeys the order could meet it after coming in, or leaving a space that's usable or whose cars can still leave.
3. **Signs to change** lists the exit signs that differ from the usual ones, where "no way out" counts as a sign. One is left out if its junction, or the square that it's approached from, is closed.
4. **Spaces lost** lists each space that's closed, or that a driver who obeys the order can't both reach and leave. Empty those that say `closed` or `cars can't leave` beforehand.

The closure is meant, so the exit code is 1 only if there's an entrance to shut, and otherwise 0. It's 2, with no output, if either drawing can't be read, if they differ in any other way, or if `--spaces` is given too, and failing those if a patch closes nothing. Otherwise, if the usual drawing has problems, its ordinary report is printed in place of the order, and the code is 1. A failed write gives 3, as ever.

### Leaving signs alone

`--keep-signs` leaves a line out of "Signs to change" if drivers can still get out the way that the usual sign points, however much further that is, and by any level or exit. That goes for drivers who pull out of a space too. A junction with no lines left is left out, and nothing else in the order changes. Without `--usual`, it gives exit code 2 and no output.

A sign is still listed if it points at a closed square or down a lane with no way out, or has to say "no way out". **It's also still listed if the signs further on would bring drivers back to it,** since they'd go round forever. The file examples/block-closed.txt shows this:

```
Level G
.PP
I>>+>+XO
..^v.v
..^v.v
..^v.v
..^v.v
..^O.v
..^<<<
```

Both signs usually say "straight on", and the second now has to say "turn right". A driver who went straight on at the first could still get out, by going round the block and turning right there the next time. But its sign would say "straight on" again, so this lists both:

    ./garage --usual examples/block.txt --keep-signs examples/block-closed.txt

## Fine points of junctions and ramps

- **Junctions that touch.** A straight row of them is one-way if a lane comes in at one end, by an arrow or an entrance, and goes on at the other, by an arrow or an exit, as in `>++>`. A barrier at an end counts as part of such a lane, so `>++X` is one-way too, and nobody drives along `X++X`. Any other row can be crossed in both directions, so if that's wrong, put an arrow between its junctions.
- **Ramps that may be closed.** Take an end that has a barrier beside it, no arrow pointing into it, and just one arrow pointing away. If the square to that arrow's left or right is an arrow pointing into it, or a barrier, it may be another lane's bend, with the ramp's own arrow under the barrier beside the end. So nobody is sent onto the ramp, and it's listed as "may be closed", unless it's listed for not having two ends on different levels, or for an unclear end. This can list a ramp that's really open. If it does, draw that end a square further from the other lane or the barriers. It never applies to an end with no barrier beside it, so closing one of two ramps that lie side by side leaves the other open.

## Closing part of a garage without `--usual`

With one drawing, the checker has to guess what's under each barrier. The same goes for any barriers in the usual drawing itself.

**Check the drawing before you add barriers,** and again afterwards. `X` is the only symbol for a barrier, and it doesn't say what's under it or which way that ran. So it can hide a mistake:

- **In a ramp.** An end with a barrier beside it and no arrow counts as closed, even if the barrier was meant for a lane that runs past. So `>>a` on both levels is listed, but `>Xa` on both isn't. And a barrier on the extra arrow of an unclear end can open the ramp: `>a>` is listed, but `Xa>` is a way off it.
- **A lane that nothing leads into** isn't listed as a gap if it begins beside a barrier. Nor is a junction or an exit that touches one.

**Close a lane with `X`, and a space with `#`.** The checker can't tell if they're swapped:

- An `X` on a space is taken for a lane. The spaces beside it, as in `PXP`, may be listed as unclear or blocked though they're usable, and like any barrier it can hide a mistake.
- A `#` on a lane rubs the lane out. Its spaces may turn to another lane that they touch and be called usable, a one-way row of junctions may become two-way, and another lane's bend may be taken for a closed ramp's arrow. Signs can then point the wrong way, with no problem listed.

**A section that's closed on purpose is still listed,** since the drawing can't say what was meant. Its spaces are listed like any others that can't be used, and the exit code is 1.

## Limits

- **Without `--usual`, a `#` on a space can make the end space of its row unclear.** An end space that touches two lanes follows the space next to it, so it has nothing to follow once that one is closed. Draw it as `N`, `E`, `S` or `W`, or use `--usual`.
- **A `+` leads into any exit that it touches, even from the side,** and even if the exit has an arrow of its own. If drivers can't go that way, leave a square between the two.
- **A loop through ramps that nobody can drive onto isn't listed as a gap,** though its spaces are listed as unusable. If it has no spaces, the drawing can get exit code 0.

## What's proved, and what's tested

The rules below are proved for every drawing. They cover what the checker works out. Reading the drawing, putting the answers into words and finishing without a crash are only tested, as listed at the end.

The proofs take the drawing at its word. They don't rule out a mistake that's hidden under a barrier, or a lane that's rubbed out with `#`. See "Closing part of a garage without `--usual`".

- **Moves.** The moves that are worked out are exactly those that "Drawing a garage" and "Fine points of junctions and ramps" permit. None goes against an arrow or a one-way row of junctions, turns round at a junction, passes through a barrier, a wall or a space, or joins a junction to a lane that only runs past it. Only a ramp leads to another level. Two turns at junctions that touch can still take a driver back along the next lane.
- **Ramps.** A ramp is listed exactly when it doesn't have two ends, has both on one level, or has arrows that disagree, are unclear or may be another lane's, as described above. It's listed with all its ends and a reason that's true, and nobody is sent onto it. Any other ramp leads to its own other end, unless it's closed, which is when an end has a barrier beside it and no arrow. Putting more barriers on lanes never opens a ramp that was closed, or was listed as "may be closed".
- **Spaces.** Every space is judged once, by the open side that "Drawing a garage" gives it. It's usable exactly when permitted moves lead to its lane from an entrance, and from it to an exit. Drawing barriers over lanes never changes which side is open.
- **Signs.** Following the arrows and the exit signs from any usable space reaches an exit, so it never loops. There's a sign for every way into a junction, from a lane or a space, and for nothing else. It says "no way out" exactly when there's none, and otherwise the signs get the driver out in the fewest moves. A left or right turn is the driver's own.
- **Traps.** A wrong turn, a dead end or an entrance with no way out is listed exactly when a driver could meet it, after coming in by an entrance or pulling out of a space that can be reached. If no trap is listed, an exit can be reached from anywhere that a driver can get to before parking.
- **Gaps.** A junction or an exit that no permitted move leads into is listed, unless it's excused as described above. So if a drawing with no barriers gets exit code 0, some move leads into every junction and every exit. That move needn't be one that a driver can get to.
- **The exit code, without `--usual`.** A drawing that's refused gives 2. A write that fails, other than to a closed pipe, gives 3, even for `--help`. Otherwise the report is printed, and the code is 0 if it lists no gap, unmatched ramp, trap or unusable space, and 1 if it lists any. So a garage that gets 0 has an entrance, every ramp matches or counts as closed, every space is usable and nobody who drives in is trapped.

And with `--usual`:

- **Comparing.** The drawings are refused exactly when their levels differ, a square differs in a way that isn't allowed, or a patch of added barriers closes nothing. The first of those reasons is given, with the first such square. Otherwise the closed squares are exactly those that differ, other than walls.
- **A closure only takes away.** The moves are exactly the usual drawing's, less those that start on, end on or pass through a closed square. Nobody pulls out of a closed space, or onto a closed square.
- **Getting out.** With the usual signs changed just as listed, following them from any usable space, or one whose cars can still leave, reaches an exit, so it never loops.
- **Obeying the order.** A driver who comes in, or leaves a space that's usable or whose cars can still leave, and obeys the order, always has a way out, whichever turns they take. From the entrances that stay open, every space that isn't lost can be reached, and it can be left. No "no entry" sign bars a move that has a way out.
- **The sections.** The entrances to shut, the no entry signs and the spaces lost, with their reasons, are exactly those described above. A sign is listed only if its way into the junction is still open, and the new sign differs from the usual one, which is given beside it. Once the signs are changed, the one at each open way in says "no way out" exactly when there's none, and otherwise gets the driver out. Without `--keep-signs`, that's in the fewest moves.
- **Leaving signs alone.** `--keep-signs` only takes away signs to change, and alters no other finding. It takes one away only if the usual sign points to a way out. If such a sign is still listed, then with the signs changed as listed, a driver who went the usual way would be brought back to it. "Getting out" holds with it too.
- **The exit code.** Drawings that can't be read or are refused give 2, and no output. A write that fails, other than to a closed pipe, gives 3. Otherwise, if the usual drawing has problems, just its report is printed and the code is 1. If it has none, just the work order is printed, and the code is 1 if there's an entrance to shut, and 0 if not.

These jobs are only tested, by examples and by comparing the printed report or work order with an independent model on random garages and closures:

- **Reading the drawing.** The tests check which symbol is which, which line and column it's in, that no row is lost, and which drawings are refused.
- **Putting the findings into words.** They check that a left turn is printed as "turn left", for instance, and that each finding and sign is printed, with the right level, line and column.
- **Laying out a work order.** They check its count of usable spaces, the order of its lines, how runs are joined, and that its names and lines are those of the main drawing.
- **Finding the other gaps.** They check which lanes and loops are listed, including junctions that only lead into each other, that nothing else is, and their order.
- **Choosing among signs.** They check which turn a sign takes when two ways out are equally short, and so whether it has to change, and which sign of a circle `--keep-signs` lists.
- **Finishing without a crash.** They try damaged input and very large garages too.

The rest is tested by examples alone. Those check that the command reads the files that you name, takes the right one for the usual drawing, and acts on `--usual` and `--spaces`. They also check what `--help` prints, the wording of errors, and the exit code for a bad command line, a missing file or a closed pipe.

No rule is left to a check at run time.
