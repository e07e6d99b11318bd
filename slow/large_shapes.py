#!/usr/bin/env python3
"""Times $PROGRAM on full-size knots and a porous block, as test/slow_shapes.py does on smaller ones.

It takes minutes, so the gate doesn't run it. Run it by hand, in an empty folder.
"""
import random
import sys
from pathlib import Path

sys.dont_write_bytecode = True
sys.path.append(str(Path(__file__).resolve().parent.parent / "test"))
from slow_shapes import check, knot, porous_block

check("knot", knot(3, 7, 200, 5), "--cube 2 --printer 110x110x110", 39)
check("trefoil", knot(2, 3, 400, 12), "--printer 110x110x110", 35)
check("pinholes", porous_block(random.Random(1), 160, 0.002), "--cube 0.5 --printer 30x30x30", 49)
