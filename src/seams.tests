import ./helpers { seams_of, small_pegs }

// The parts' numbers of cubes, with each cut's halves in brackets.
fn outline(seamed: Seamed) -> Text {
  match seamed {
    :whole(cubes) => "{model.layers_text(cubes).count(symbol => symbol is '#' | '*')}"
    :cut(cut) => "({outline(cut.halves[0])} {cut.axis.name}={cut.plane} {outline(cut.halves[1])})"
  }
}

fn parts(text: Str, typed: Str) -> Text {
  sculpture = model.parse(text)
  outline(cut(sculpture.shape(), seams_of(typed, sculpture), small_pegs(9, 9, 9)))
}

const arch = "#.##\n\n#.##\n\n####\n"

test "a seam through both legs of an arch makes three parts, and a narrowed one spares a leg" {
  expect parts(arch, "z=1") == "(1 z=1 (2 z=1 7))"
  expect parts(arch, "z=1,x=3-4") == "(2 z=1 8)"
}

test "seams are cut in the order given, each through every part that has its pairs" {
  wall = "###\n\n###\n"
  expect parts(wall, "x=1 z=1") == "((1 z=1 1) x=1 (2 z=1 2))"
  expect parts(wall, "z=1 x=1") == "((1 x=1 2) z=1 (1 x=1 2))"
  expect parts(wall, "x=1 z=1,x=1-2") == "(2 x=1 (2 z=1 2))"
}

test "a seam that's already cut adds nothing, even if another only ran on through it" {
  expect parts(arch, "z=1,x=3-4 z=1,x=2-3 z=1,x=3-4") == "(2 z=1 8)"
  expect parts(arch, "z=1,x=3-4 z=1") == "(2 z=1 (1 z=1 7))"
}

test "an earlier seam can clear the way for a later one" {
  hook = "###\n\n#.#\n\n..#\n\n###\n"
  expect parts(hook, "z=3 z=1,x=0-1") == "((5 z=1 1) z=3 3)"
  expect parts(hook, "z=1,x=0-1 z=3") fails BlockedSeam { typed: "z=1,x=0-1", obstacle: :no_slide }
}

test "the first seam that can't be cut is named, whichever part it's in" {
  expect parts("*####*\n", "x=3 x=5 x=1") fails BlockedSeam { typed: "x=5", .. }
}
