#!/bin/sh
# Runs the built program on garages far larger than any real one.
set -eu

# One lane that winds through 200 levels, with 1,000 spaces and 100 junctions on each. The ramps
# need more names than a-z and 0-9 give, so they use Greek, Cyrillic and other letters.
python3 - > tower.txt <<'PYTHON'
import sys
import unicodedata

names = [chr(code) for code in range(0x100, 0x500) if unicodedata.category(chr(code)) == "Ll"]
ends = ["I"] + names[:199] + ["O"]
for level in range(200):
    row = " " + "P" * 500
    lane = ends[level] + ">>+>>" * 100 + ends[level + 1]
    sys.stdout.buffer.write(f"Level {level}\n{row}\n{lane}\n{row}\n".encode())
PYTHON
"$PROGRAM" tower.txt > out
test "$(head -n 1 out)" = '200 levels, 200,000 spaces, 200,000 usable.'
test "$(grep -c 'from the west: straight on' out)" = 20000

# A barrier on the ramp out of level 99 cuts the tower in half.
sed '399s/>>\([^>]*\)$/>X\1/' tower.txt > cut.txt
code=0
"$PROGRAM" --usual tower.txt cut.txt > out || code=$?
test "$code" = 1
test "$(head -n 1 out)" = 'Usable spaces: 0 of 200,000.'
test "$(grep -c 'from the west: no way out (usually straight on)' out)" = 10000
test "$(grep -c 'from the space to the .*: no way out (usually turn' out)" = 20000
test "$(grep -c "columns 2-501: cars can't leave" out)" = 200
test "$(grep -c 'columns 2-501: cars can still leave' out)" = 200

# None of those signs can be left alone.
code=0
"$PROGRAM" --usual tower.txt --keep-signs cut.txt > kept || code=$?
test "$code" = 1
cmp out kept

# Nothing but junctions, which has the most moves and signs for its size.
python3 - > plaza.txt <<'PYTHON'
print("Level 1")
for row in range(300):
    print(("I" if row == 0 else " ") + "+" * 300 + ("O" if row == 299 else ""))
PYTHON
"$PROGRAM" plaza.txt > out
test "$(grep -c '^    from the' out)" = $((4 * 300 * 299 + 1))
test "$(grep -c 'no way out' out)" = 0

# Closing its last row but one, all except the east end, leaves the last row a dead end to the west.
python3 - > fenced.txt <<'PYTHON'
rows = open("plaza.txt").read().splitlines()
rows[299] = " " + "X" * 299 + "+"
print("\n".join(rows))
PYTHON
"$PROGRAM" --usual plaza.txt fenced.txt > out
test "$(grep 'no entry going' out)" = '  Level 1, line 301, column 301: no entry going west'
"$PROGRAM" --usual plaza.txt --keep-signs fenced.txt > kept
test "$(grep -c usually kept)" -lt "$(grep -c usually out)"
test "$(grep -c ': no way out' kept)" = "$(grep -c ': no way out' out)"

# One lane through a very long row of junctions, which all take their direction from its two ends.
python3 -c 'print("Level 1\nI>" + "+" * 50000 + ">O")' > row.txt
"$PROGRAM" row.txt > out
test "$(grep -c '^    from the' out)" = 50000

# With the east exit closed, half of these signs point into the same very long way round.
python3 - > comb.txt <<'PYTHON'
print("Level 1")
print("I>" + "+>" * 50000 + "O")
print(".." + "v." * 50000)
print("O" + "<<" * 50000)
PYTHON
sed 's/>O/XO/' comb.txt > long_way.txt
"$PROGRAM" --usual comb.txt long_way.txt > out
test "$(grep -c usually out)" = 25001
"$PROGRAM" --usual comb.txt --keep-signs long_way.txt > kept
test "$(grep -c usually kept)" = 1

# One patch of 250,000 barriers on walls, which closes something only if it takes in the last space.
python3 - <<'PYTHON'
patch = ("X" * 500 + "\n") * 500
for name, rows in [("yard", "\n" * 500 + ".P"), ("hit", patch + ".X"), ("missed", patch + ".P")]:
    open(f"{name}.txt", "w").write(f"Level 1\n{rows}\nI>O\n")
PYTHON
"$PROGRAM" --usual yard.txt hit.txt > out
test "$(head -n 1 out)" = 'Usable spaces: 0 of 1.'
code=0
"$PROGRAM" --usual yard.txt missed.txt 2> err || code=$?
test "$code" = 2
grep -q 'line 2, column 1: this X closes nothing' err
