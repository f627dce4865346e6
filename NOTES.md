# Notes

## Open questions about the spec

SPEC.md is a short brief, so these were decided without the owner.

- **Are there two-way lanes or ramps?** The spec speaks only of one-way arrows, so there are none. Draw two one-way lanes or ramps.
- **Which way may a driver cross between junctions that touch, if no lane runs straight through them?** Either way, as at a gap between two lanes that lie side by side. If the link is really one-way, a sign could point the wrong way along it. The alternative is to list each such link as a gap, so that staff have to draw its arrow.
- **Which lane does a space open onto, if several touch it?** It follows its row. If the row doesn't settle it, the space isn't counted as usable, and staff are asked to say which side is open. A guess could send a driver over a kerb.
- **Should an `X` close a space too?** It doesn't: it's always a closed piece of lane, and `#` closes a space. So the spaces beside an `X` in a row, as in `PXP`, may be listed as unclear. And a lane that's closed with `#` is gone, so its spaces may turn to another lane that they touch.
- **May a driver turn round?** No, neither at a junction nor by pulling into a space, which may be taken.
- **Is a section that's closed on purpose a problem?** The drawing can't say what was meant, so its spaces are listed like any others that can't be reached, and the exit code is 1.
- **Does a ramp match if one end has a barrier beside it, and no arrow?** The drawing can't say what's under a barrier, so it's taken for that end's arrow, and the ramp counts as closed and isn't listed. That's so even if the barrier was meant for a lane that runs past. Nobody is sent onto the ramp, and a driver who could reach it is listed as trapped. Nor is a ramp listed whose ends would disagree if the barriers were lifted, such as `>Xa` on both levels.

## Rules that must always hold

1. If I follow the exit signs from a usable space, I get to an exit, and never go round in circles.
2. I'm never sent against an arrow, back along a lane that runs straight through junctions, through a barrier or a wall, or into a U-turn.
3. A space is called usable exactly when I can drive to it from an entrance, and from it to an exit.
4. Whichever way I come into a junction, there's a sign for me, and its left and right are mine. It says "no way out" only if there's none.
5. Every ramp that doesn't match, or may be closed, is listed, and no sign sends me onto a ramp that's listed. Any other ramp isn't listed, and is open unless it's barred.
6. Wherever I could drive into a part of the garage that has no way out, the report says so. Every trap that it lists is real.
7. Closing a lane with a barrier never turns a space round to face another lane.
8. A drawing gets exit code 0 only if its whole report was written, and lists no problem.
9. Putting more barriers on lanes never opens a ramp that was closed, or was listed as "may be closed".

## Other rules

- Of equally short ways out, a sign prefers straight on, then left, then right. Each square is one move, and so is a whole ramp.
- A junction gets its signs even if nobody can reach it, since cars may already be parked behind a barrier. Traps are listed only where a driver who came in by an entrance could meet them.
- A sign that says "no way out" doesn't make the exit code 1 by itself.
- An unmatched ramp is treated as closed. A ramp needs its own arrow at each end, so a `+` that touches one doesn't lead onto it.
- A space that a lane points straight into can be reached but not left, since leaving would go against the arrow.
- "Gaps in the drawing" lists a missing entrance or exit, and any lane, junction or loop that nothing leads into, unless it begins beside a barrier or after a ramp. Each is listed once, where it begins, and a loop at its first square on the page.
- Control characters in a level's name are replaced in the report.
- The file is UTF-8, with LF or CR LF. Any other line break within a line, a tab or an unknown symbol in a row, a row before the first heading, or two levels with the same name (in any case) stops the run, and only the first such mistake is reported.
