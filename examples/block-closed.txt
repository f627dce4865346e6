Level G
.PP
I>>+>+XO
..^v.v
..^v.v
..^v.v
..^v.v
..^O.v
..^<<<
