1 level, 41 spaces, 41 usable.

Exit signs
  Level 1, line 3, column 3
    from the west: turn right
    from the space to the north: straight on
  Level 1, line 6, column 3
    from the north: straight on
