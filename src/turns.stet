// The sides that the artist wants up, in place of those that need the least support.
import ./space { Direction }

// As in 08=top. `number` has no leading zeros. It's kept as digits, since it may be of any length.
pub data Turn { typed: Text, number: Text, up: Direction }

pub table Mistake | message: Str {
  bad_form        | "needs a piece's number and a side, such as 8=top"
  unknown_side    | "the side has to be top, bottom, left, right, front or back"
  named_twice     | "that piece is named twice"
}

pub fn read_turn(typed: Str, earlier: [Turn]) -> Turn {
  (digits, some(side)) = typed.cut('=') else fail Mistake.bad_form
  if digits.is_empty() or not digits.bytes.all(byte => byte.is_digit()) { fail Mistake.bad_form }
  up = Direction.from_name(side) else fail Mistake.unknown_side
  number = digits[digits.bytes.skip(0, "0")..]
  if earlier.any(turn => turn.number == number) { fail Mistake.named_twice }
  Turn { typed, number, up }
}
