Usable spaces: 41 of 41.

Signs to change
  Level 1, line 7, column 3
    from the north: turn left (usually straight on)
