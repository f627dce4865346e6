// The visitor garage, with the middle aisle of level 1 closed for repairs.

Level G
 PPPPPPPPPP
I>>>>>+>>>>>a
 PPPPPvPPPP
 PPPPPvPPPP
O<<<<<<<<<<<b
 PPPPPPPPPP

Level 1
  PPPPPPPPPP
a>+>>>>>>>>v
  vPPPPPPPPv
  vPPPPPPPPv
  +>>>>X>>>v
  vPPPPPPPPv
  vPPPPPPPPv
b<<<<<<<<<<+>c
