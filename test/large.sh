#!/bin/sh
# Runs the built program on 900 examples with 16 properties and 6 labels, in three batches. Some
# values are missing, and one property has 40 digits.
set -eu

batch() {
  awk -v from="$1" -v to="$2" '
    function draw(n) { seed = seed * 16807 % 2147483647; return seed % n }
    BEGIN {
      seed = from
      printf "name,depth,dim,order,cm"
      for (i = 1; i <= 13; i++) printf ",p%d", i
      for (i = 1; i <= 5; i++) printf ",label%d", i
      print ""
      for (row = from; row <= to; row++) {
        depth = draw(40)
        dim = row <= 300 ? depth : depth + draw(3)
        printf "R%d,%d,%d,1%039d,%s", row, depth, dim, draw(1000), depth == dim ? "yes" : "no"
        for (i = 1; i <= 13; i++) printf ",%s", draw(10) ? depth * (i % 3) + draw(5 * i) - i : ""
        for (i = 1; i <= 5; i++) printf ",%s", draw(10) ? (draw(i + 1) ? "no" : "yes") : ""
        print ""
      }
    }'
}

batch 1 300 | "$PROGRAM" add - > report
batch 301 600 | "$PROGRAM" add - > report
batch 601 900 | "$PROGRAM" add - > report
grep -qx '900 examples saved, 300 new.' report

"$PROGRAM" list > standing
grep -q ' depth <= dim$' standing
grep -q ' dim <= depth if cm$' standing
"$PROGRAM" refuted > refuted
grep -q ' dim <= depth$' refuted

# With nothing new to go on, another search changes nothing.
cp conjectures.dat settled.dat
"$PROGRAM" search > report
cmp conjectures.dat settled.dat
