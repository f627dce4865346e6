Level G
.PP
I>>+>+>O
..^v.v
..^v.v
..^v.v
..^v.v
..^O.v
..^<<<
