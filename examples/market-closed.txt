// The west aisle is being painted, and so are two spaces.
Level 1
  ##PPPPPPP
I>+>>>>>>>>v
  vPPPPPPPPv
  XPPPPPPPPv
  +>>>>>>>>v
  vPPPPPPPPv
  vPPPPPPPPv
O<<<<<<<<<<<
