Usable spaces: 23 of 41.

No entry signs
  Level 1, line 4, column 3: no entry going south

Signs to change
  Level 1, line 4, column 3
    from the west: straight on (usually turn right)

Spaces lost
  Level 1, line 3, columns 3-4: closed
  Level 1, line 6, columns 4-11: cars can still leave
  Level 1, line 8, columns 4-11: cars can still leave
