import ./check
import ./helpers { Wish, approved_for, random_model, seams_for, setup_of, solid }
import ./setup { Length, PrinterSize, Setup }
import ./space { Point }

type Side = Int where 1 <= it <= 12
type Small = Int where 1 <= it <= 2
type Fill = Int where 30 <= it <= 100

test "any model without marks gets a plan that keeps the rules" (
  seed: u16,
  filled: Fill,
  printer: [Side; 3],
  pegs: [Small; 3],
) {
  sculpture = random_model(seed, Point { x: 6, y: 7, z: 8 }, filled, 0)
  _ = approved_for(
    sculpture,
    setup_of(printer[0], printer[1], printer[2], pegs[0], pegs[1], pegs[2]),
  )
}

test "a model with marks gets a plan that keeps the rules, or none" (
  seed: u16,
  filled: Fill,
  side: Side,
) {
  sculpture = random_model(seed, Point { x: 5, y: 6, z: 12 }, filled, 1)
  chosen = setup_of(side, 6, 7)
  made = make_plan(sculpture, chosen.limits(), 1) catch search.NoPlan(_) { return }
  _ = check.approve(made, sculpture, chosen)
}

test "any seams get a plan that keeps the rules, or are refused" (
  seed: u16,
  filled: Fill,
  side: Side,
  wishes: [Wish; 3],
) {
  sculpture = random_model(seed, Point { x: 7, y: 7, z: 7 }, filled, 0)
  (chosen, seams) = (setup_of(side, 6, 7, peg_length: 1), seams_for(wishes, sculpture))
  made = make_plan(sculpture, chosen.limits(), 1, seams) catch reason {
    expect filled < 100 and reason is :blocked_seam(blocked) and blocked.obstacle == :no_slide
    return
  }

  _ = check.approve(made, sculpture, chosen, seams)

  // A step is called a seam just if it parts one of a seam's pairs.
  for joint in made.joints {
    expect joint.is_seam == seams.any(seam => {
      (seam.axis, seam.plane()) == (joint.axis, joint.plane) and not seam.lows.all(low => {
        high = low.moved(seam.axis.forward())
        not (joint.is_low(made.owner(low)) and joint.is_high(made.owner(high)))
          and not joint.pegs.any(peg => peg.block.has(low) or peg.block.has(high))
      })
    })
  }
}

test "the longest lengths that are allowed don't overflow" {
  huge: Length = 1_000_000
  tiny: Length = 0.001
  chosen = Setup {
    printer: each(
      PrinterSize { width: huge, depth: huge, height: huge },
      PrinterSize { width: 0.003, depth: 0.003, height: 0.006 },
      PrinterSize { width: 0.002, depth: huge, height: huge },
    ),
    cube: tiny,
    peg_width: each(tiny, huge),
    peg_length: each(tiny, huge),
    wall: each(tiny, huge),
    clearance: 0,
  }

  _ = approved_for(solid(3, 3, 9), chosen)
}
