Level 1
  PPPPPPPPP
I>+>>>>>>>>v
  vPPPPPPPPv
  vPPPPPPPPv
  +>>>>>>>>v
  vPPPPPPPPv
  vPPPPPPPPv
O<<<<<<<<<<<
