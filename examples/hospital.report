2 levels, 80 spaces, 64 usable.

Unmatched ramps
  Level 1, line 19, column 14: ramp c has no other end

Traps
  Level 1, line 16, column 3: no way out after going east from here
  Level 1, line 16, column 7: dead end at a barrier
  Level 1, line 19, column 12: no way out after going east from here
  Level 1, line 19, column 13: dead end at ramp c, which is closed or unmatched

Spaces that can't be used
  Level 1, line 15, columns 4-7: can be reached, but not left
  Level 1, line 15, column 8: blocked by a barrier
  Level 1, line 15, columns 9-11: can be left, but not reached
  Level 1, line 17, columns 4-7: can be reached, but not left
  Level 1, line 17, column 8: blocked by a barrier
  Level 1, line 17, columns 9-11: can be left, but not reached

Exit signs
  Level G, line 5, column 7
    from the west: turn right
    from the space to the north: straight on
  Level 1, line 13, column 3
    from the west: turn right
    from the space to the north: straight on
  Level 1, line 16, column 3
    from the north: straight on
  Level 1, line 19, column 12
    from the north: turn right
