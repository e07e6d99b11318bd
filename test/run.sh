#!/bin/sh
# Runs the built program, $PROGRAM, in an empty folder, and checks what it writes with verify.py.
set -eu
here=$(dirname "$0")

# Splits a model, and checks that every joint got a peg and how many pieces it took.
split() {
  model=$1 most_pieces=$2
  shift 2
  rm -rf pieces
  "$PROGRAM" "$model" --out pieces "$@" > printed
  cmp printed pieces/plan.txt
  python3 -B "$here/verify.py" "$model" --out pieces "$@"
  if grep 'no room for a peg' printed; then exit 1; fi
  pieces=$(ls pieces/*.stl | wc -l)
  [ "$pieces" -le "$most_pieces" ] || { echo "$model $*: $pieces pieces"; exit 1; }
}

# The statue is 400 mm tall.
python3 -B "$here/statue.py" 100 > coarse.txt
split coarse.txt 11 --cube 4 --printer 100x100x100
split coarse.txt 7 --cube 4 --printer 120x120x120
split coarse.txt 7 --cube 4 --printer 120x120x120 --up 6=top
grep -x '6  .*  top  *right  *56 x 56 x 88 mm .* 6.40 cm3' printed
split coarse.txt 9 --cube 4 --printer 120x120x120 \
  --seam z=24 --seam z=196,x=80-120 --protect x=60-140,y=0-56,z=220-300
[ "$(grep -c 'your seam' printed)" = 2 ]
python3 -B "$here/statue.py" 160 > fine.txt
split fine.txt 8 --cube 2.5 --printer 90x110x150 --wall 3 --peg-width 5

# The same command gives the same files.
"$PROGRAM" fine.txt --cube 2.5 --printer 90x110x150 --wall 3 --peg-width 5 --out again > /dev/null
diff -r pieces again

# Eight million cubes, four times the printer's size each way.
python3 -c 'print((("#" * 200 + "\n") * 200 + "\n") * 200)' > block.txt
"$PROGRAM" block.txt --cube 2 --printer 106x106x106 --tries 0 | grep -x 'Plan:    64 pieces, 63 joints, 288 pegs'

# Seams where that block has to be cut anyway cost no piece and no peg.
"$PROGRAM" block.txt --cube 2 --printer 106x106x106 --tries 0 --protect x=0-20,y=0-20,z=380-400 \
  --seam z=200 --seam z=300 --seam z=100 --seam x=200 | grep -x 'Plan:    64 pieces, 63 joints, 288 pegs'

# Every piece of that block can be turned at once.
"$PROGRAM" block.txt --cube 2 --printer 106x106x106 --tries 0 $(seq -f '--up %02g=front' 64) > printed
[ "$(grep -c '^[0-9]*  *x [^a-w]*  front  ' printed)" = 64 ]
