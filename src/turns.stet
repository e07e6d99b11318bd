// The sides that the artist wants up, in place of those that need the least support.
import ./orientation { Orientation, fitting }
import ./plan { Plan, shape_of }
import ./rules
import ./space { Direction, Point }

// As in 08=top. `number` has no leading zeros. It's kept as digits, since it may be of any length.
pub data Turn { typed: Text, number: Text, up: Direction }

pub table Mistake | message: Str {
  bad_form        | "needs a piece's number and a side, such as 8=top"
  unknown_side    | "the side has to be top, bottom, left, right, front or back"
  named_twice     | "that piece is named twice"
}

pub fn read_turn(typed: Str, earlier: [Turn]) -> Turn {
  (digits, some(side)) = typed.cut('=') else fail Mistake.bad_form
  if digits.is_empty() or not digits.bytes.all(byte => byte.is_digit()) { fail Mistake.bad_form }
  up = Direction.from_name(side) else fail Mistake.unknown_side
  number = digits[digits.bytes.skip(0, "0")..]
  if earlier.any(turn => turn.number == number) { fail Mistake.named_twice }
  Turn { typed, number, up }
}

// The index of the piece that's named, if a plan with that many pieces has it.
fn Turn.piece(self, piece_count: Int) -> Int? {
  number = try @number.parse_digits(10)
  if 1 <= number <= piece_count { number - 1 } else { none }
}

pub type NoSuchPiece { pub typed: Text }

// `sides` are those that the piece could have up.
pub type TooLarge { pub typed: Text, pub sides: List<Direction> }

spec fn Turn.names(self, index: Int) -> Bool { @number.parse_digits(10) == index + 1 }

// Every cube is in the same piece, every joint and peg is the same, and so is all of a piece that
// no turn names.
pub spec fn only_turns(after: Plan, before: Plan, turns: [Turn]) -> Bool {
  identical(after.owners, before.owners)
    and identical(after.joints, before.joints)
    and after.pieces.size == before.pieces.size
    and every index, piece in before.pieces {
      after.pieces[index].bounds == piece.bounds
        and (after.pieces[index] == piece or any turn in turns { turn.names(index) })
    }
}

// Each piece that's named has the side up that it's named with.
pub spec fn follows(plan: Plan, turns: [Turn]) -> Bool {
  every index, piece in plan.pieces {
    if any turn in turns { turn.names(index) } {
      any turn in turns { turn.names(index) and piece.pose.orientation.up == turn.up }
    }
  }
}

// The plan has the piece, and there's a way for it to fit the printer with that side up.
spec fn is_possible(turn: Turn, plan: Plan, printer: Point) -> Bool {
  any index, piece in plan.pieces {
    turn.names(index) and any way: Orientation {
      way.up == turn.up and rules.fits_turned(piece.bounds, way, printer)
    }
  }
}

// Gives each piece that's named its side up. The plan has to be finished by now, since its cuts and
// pegs were chosen by the support that they need, and mustn't depend on the turns.
pub fn turn_pieces(edit plan: Plan, turns: [Turn], printer: Point) {
  claim only_turns(plan, old plan, turns)
  claim if succeeds { follows(plan, turns) }
  claim succeeds == every turn in turns { is_possible(turn, old plan, printer) }

  indexes =
    turns.map(turn => turn.piece(plan.pieces.size) else fail NoSuchPiece { typed: turn.typed })
  for at, turn in turns {
    invariant only_turns(plan, old plan, turns) and follows(plan, turns[..at])
    invariant every done in turns[..at] { is_possible(done, old plan, printer) }

    index = indexes[at]
    bounds = plan.pieces[index].bounds
    way = fitting(turn.up, bounds.size(), printer) else {
      sides = Direction.all.filter(up => fitting(up, bounds.size(), printer) is not none)
      fail TooLarge { typed: turn.typed, sides }
    }

    plan.pieces[index].pose = orientation.pose(shape_of(plan.owners, index, bounds), way)
  }
}
