#!/bin/sh
# Runs the built program, $PROGRAM, on real files. It starts in an empty folder.
set -eu

mkdir in out
printf '500 1000 1\n' > tolerance.txt
printf 'Rig: \303\230st\n500 1\n1000 1\n' > rig.txt
printf 'Serienr.: 1\r\nM\345lestand: \330st\r\n500;1,5;0\r\n1000;2,5;0\r\n' > in/latin-1.txt

# An empty folder may be used for the results.
"$PROGRAM" -t tolerance.txt -c rig.txt --points-per-octave 1 -o out in
printf '500\t0.500\t0.000\n1000\t1.500\t0.000\n' > expected
grep -v '^\*' out/calibration/1.txt | diff expected -

# A full one may not.
code=0
"$PROGRAM" -t tolerance.txt -c rig.txt -o out in || code=$?
test "$code" = 3
grep -v '^\*' out/calibration/1.txt | diff expected -
