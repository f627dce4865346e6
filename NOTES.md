# Notes

## Rules that must always hold

1. If I follow the exit signs from a usable space, I get to an exit, and never go round in circles. During a closure, that's so with the usual signs changed just as the work order lists, with or without `--keep-signs`, and from a space whose car can still leave too.
2. I'm never sent against an arrow, back along a lane that runs straight through junctions, through a barrier or a wall, or into a U-turn.
3. A space is called usable exactly when I can drive to it from an entrance, and from it to an exit. In a work order, that's while I obey it.
4. Whichever way I come into a junction, there's a sign for me, and its left and right are mine. It says "no way out" only if there's none. Otherwise it shows a shortest way, unless `--keep-signs` is given.
5. Every ramp that doesn't match, or may be closed, is listed, and no sign sends me onto a ramp that's listed. Any other ramp isn't listed, and is open unless it's barred.
6. Wherever I could drive into a part of the garage that has no way out, the report says so. Every trap that it lists is real.
7. Putting barriers on lanes never turns a space round to face another lane, and never opens a ramp that was closed, or was listed as "may be closed".
8. A drawing gets exit code 0 only if its whole report was written, and lists no problem. If it has no barriers, something then leads into every junction and every exit. A work order gets 0 only if all of it was written, and it has no entrance to shut.
9. A closure only takes away: with `--usual`, I'm never sent onto a closed square, or a way that the usual drawing forbids.
10. If I obey the work order, I'm never trapped, whichever turns I take after driving in, or after leaving a space that's usable or whose car can still leave. If I drive in, I can reach every space that isn't listed as lost.
11. `--keep-signs` only takes lines out of "Signs to change". It adds none, and alters nothing else in my work order.
12. If I get a work order, every patch of barriers that I added closes something.

## Other rules

- Two turns at junctions that touch don't count as a U-turn.
- Of equally short ways out, a sign prefers straight on, then left, then right. Each square is one move, and so is a whole ramp.
- A junction gets its signs even if nobody can reach it, since cars may already be parked behind a barrier.
- A sign that says "no way out" doesn't make the exit code 1 by itself.
- A ramp needs its own arrow at each end, so a `+` that touches one doesn't lead onto it.
- A ramp is listed for one reason. An end that may be closed doesn't count as leading out, so "may be closed" is the reason even if the other end's arrow points away too.
- A space that a lane points straight into can be reached but not left, since leaving would go against the arrow.
- Control characters in a level's name are replaced in the report.
- The file is UTF-8, with LF or CR LF. Any other line break within a line, a tab or an unknown symbol in a row, a row before the first heading, or two levels with the same name (in any case) stops the run, and only the first such mistake is reported.

With `--usual`:

- Obeying a work order means keeping out of the entrances to shut and the spaces lost, and passing no "no entry" sign.
- A space has to be reached from an entrance. It's lost if the only way to it is by pulling into another space and out again.
- A row that's missing from the end of a level is given by the line that it would have, with its own level's name, even if the next level has that line. Reading order goes by level first.
- The usual drawing is read first, so if neither can be read, the error names that one. Only the main drawing can come from standard input, and an error then calls it "standard input".

With `--keep-signs`:

- A sign that drivers would be brought back to is listed even if no space leads into its circle.
- Of the signs that would make a circle, the one that's listed is the nearest to an exit, or the last in reading order if they're equally near. If that makes a new circle, the same goes for that one. So no listed sign could be left alone by itself, though another choice might list fewer in all.
- Without `--usual`, it's refused before any drawing is read.
