# Notes

## Open questions about the spec

None.

## Rules that must always hold

1. If I follow the exit signs from a usable space, I get to an exit, and never go round in circles.
2. I'm never sent against an arrow, back along a lane that runs straight through junctions, through a barrier or a wall, or into a U-turn.
3. A space is called usable exactly when I can drive to it from an entrance, and from it to an exit.
4. Whichever way I come into a junction, there's a sign for me, and its left and right are mine. It says "no way out" only if there's none.
5. Every ramp that doesn't match, or may be closed, is listed, and no sign sends me onto a ramp that's listed. Any other ramp isn't listed, and is open unless it's barred.
6. Wherever I could drive into a part of the garage that has no way out, the report says so. Every trap that it lists is real.
7. Closing a lane with a barrier never turns a space round to face another lane.
8. A drawing gets exit code 0 only if its whole report was written, and lists no problem.
9. Putting more barriers on lanes never opens a ramp that was closed, or was listed as "may be closed".

## Other rules

The owner has settled these:

- There are no two-way lanes or ramps, and no U-turns, whether at a junction or by pulling into a space. `X` is the only symbol for a barrier, and has no direction.
- Junctions that touch, with no lane straight through them, can be crossed either way.
- A space that touches several lanes follows its row, or is unclear.
- `X` is always a closed piece of lane, and `#` closes a space.
- A ramp's end with a barrier beside it and no arrow counts as closed, even if the barrier was meant for another lane or hides a mistake.
- A section that's closed on purpose is listed like any other, with exit code 1.

The rest:

- Of equally short ways out, a sign prefers straight on, then left, then right. Each square is one move, and so is a whole ramp.
- A junction gets its signs even if nobody can reach it, since cars may already be parked behind a barrier. Traps are listed only where a driver who came in by an entrance could meet them.
- A sign that says "no way out" doesn't make the exit code 1 by itself.
- A ramp needs its own arrow at each end, so a `+` that touches one doesn't lead onto it.
- A ramp is listed for one reason. An end that may be closed doesn't count as leading out, so "may be closed" is the reason even if the other end's arrow points away too.
- A space that a lane points straight into can be reached but not left, since leaving would go against the arrow.
- "Gaps in the drawing" lists a missing entrance or exit, and any lane, junction or loop that nothing leads into, unless it begins beside a barrier or after a ramp. Each is listed once, where it begins, and a loop at its first square on the page.
- Control characters in a level's name are replaced in the report.
- The file is UTF-8, with LF or CR LF. Any other line break within a line, a tab or an unknown symbol in a row, a row before the first heading, or two levels with the same name (in any case) stops the run, and only the first such mistake is reported.
