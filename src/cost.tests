import ./candidates { Part }
import ./helpers { small_pegs }

const limits = small_pegs(10, 10, 10)

// The seam of the only cut that the marks allow.
fn seam(text: Str) -> Int {
  sculpture = model.parse(text)
  [candidate] = Part.new(sculpture.shape()).rank_cuts(9, limits).best else panic("expected one cut")
  seam_of(candidate, sculpture)
}

test "a seam counts for less along a crease" {
  expect seam("**\n\n##\n\n##\n\n**\n") == 6 * open_seam
  expect seam("***\n\n###\n\n##.\n\n**.\n") == 5 * open_seam + crease_seam
}

test "pegs matter most, then pieces, and then seams and support" {
  expect Cost { pieces: 9 }.is_below(Cost { bare_joints: 1, pieces: 2 }, limits)
  expect Cost { pieces: 2, seam: 999, support: 999 }.is_below(Cost { pieces: 3 }, limits)
  expect Cost { seam: 119 }.is_below(Cost { support: 100 }, limits)
  expect Cost { support: 100 }.is_below(Cost { seam: 121 }, limits)
}
