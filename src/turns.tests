import ./check
import ./helpers { random_model, setup_of, solid }
import ./model { Model }
import ./orientation { Pose }
import ./planner

test "a turn is a piece's number and a side" {
  up = each(Direction.all)
  typed = "{each("", "0", "0".repeat(30))}10={up.name}"
  expect read_turn(typed, []) == Turn { typed, number: "10", up }
}

test "a turn in any other form is refused" {
  expect read_turn(each("", "1", "top", "top=1"), []) fails :bad_form
  number = each("", "+1", "-1", "1.0", " 1", "1,2", "١")
  expect read_turn("{number}=top", []) fails :bad_form
  side = each("", "side", "Top", "top ", "=top", "top,2=top")
  expect read_turn("1={side}", []) fails :unknown_side
}

test "a piece can't be named twice, however its number is written" {
  number = each("0", "1", "9".repeat(30))
  earlier = [read_turn("{number}=top", []), read_turn("2=top", [])]
  expect read_turn("{each("", "00")}{number}={each("top", "back")}", earlier) fails :named_twice
  expect read_turn("1{number}=top", earlier).number == "1{number}"
}

// Takes turns that have spaces between them.
fn with_sides_up(take plan: Plan, typed: Str, printer: Point) -> Plan {
  turn_pieces(edit plan, typed.words().map(word => read_turn(word, [])), printer)
  plan
}

// The pose of a model that fits the printer whole, with that side up.
fn pose_with(up: Str, sculpture: Model, x: Int, y: Int, z: Int) -> Pose {
  limits = setup_of(x, y, z).limits()
  with_sides_up(planner.make_plan(sculpture, limits), "1={up}", limits.printer).pieces[0].pose
}

test "a piece gets its side up, however much support that needs" {
  one_legged = model.parse("..#..\n\n..#..\n\n#####\n")
  expect pose_with("top", one_legged, 9, 9, 9)
    == Pose { orientation: :upright, support: 4, footprint: 1 }
}

test "a piece is turned on the bed only if its side can't be up otherwise" {
  expect pose_with("bottom", solid(5, 2, 3), 5, 5, 5).orientation == :upside_down
  expect pose_with("bottom", solid(5, 2, 3), 4, 5, 5).orientation == :upside_down_turned
}

test "a side is refused if the piece would be too tall, or too large for the bed" {
  expect pose_with("left", solid(5, 2, 3), 5, 5, 4) fails TooLarge {
    typed: "1=left",
    sides: [:top, :bottom, :back, :front],
  }

  expect pose_with("top", solid(5, 2, 3), 4, 4, 5) fails TooLarge {
    typed: "1=top",
    sides: [:right, :left],
  }
}

test "a piece's pegs count toward whether it fits" {
  limits = setup_of(3, 9, 10).limits()
  made = planner.make_plan(solid(3, 3, 18), limits)
  expect made.pegs().size == 1
  carrier = made.pegs()[0].from + 1
  expect with_sides_up(made, "{carrier}=left", limits.printer) fails TooLarge {
    sides: [:top, :bottom],
    ..,
  }
}

test "a number that the plan doesn't have is refused, even after a side that doesn't fit" {
  limits = setup_of(3, 3, 10).limits()
  made = planner.make_plan(solid(3, 3, 18), limits)
  missing = "{each("0", "000", "3", "18446744073709551617", "9".repeat(30))}=top"
  expect with_sides_up(made, "1=left {missing} 4=top", limits.printer) fails NoSuchPiece(refusal)
    and refusal.typed == missing
}

type Fill = Int where 60 <= it <= 100
type Side = Int where 3 <= it <= 8

test "naming the sides that were picked changes nothing, even after others were chosen" (
  seed: u16,
  filled: Fill,
  printer: [Side; 3],
  up: Direction,
) {
  sculpture = random_model(seed, Point { x: 6, y: 7, z: 8 }, filled, 0)
  chosen = setup_of(printer[0], printer[1], printer[2], peg_length: 1)
  room = chosen.limits().printer
  made = planner.make_plan(sculpture, chosen.limits(), 0)
  var changed = copy made, picked = ""
  for index, piece in made.pieces {
    picked.add("{index + 1}={piece.pose.orientation.up.name} ")
    changed = with_sides_up(changed, "{index + 1}={up.name}", room) catch TooLarge(_) { continue }
    expect changed.pieces[index].pose.orientation.up == up
  }

  _ = check.approve(changed, sculpture, chosen)
  expect with_sides_up(changed, picked, room) == made
}
