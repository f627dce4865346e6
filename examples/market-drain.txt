// A drain is being mended in the west aisle.
Level 1
  PPPPPPPPP
I>+>>>>>>>>v
  vPPPPPPPPv
  vPPPPPPPPv
  +>>>>>>>>v
  XPPPPPPPPv
  vPPPPPPPPv
O<<<<<<<<<<<
