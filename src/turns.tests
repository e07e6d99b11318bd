test "a turn is a piece's number and a side" {
  up = each(Direction.all)
  typed = "{each("", "0", "0".repeat(30))}10={up.name}"
  expect read_turn(typed, []) == Turn { typed, number: "10", up }
}

test "a turn in any other form is refused" {
  expect read_turn(each("", "1", "top", "top=1"), []) fails :bad_form
  number = each("", "+1", "-1", "1.0", " 1", "1,2", "١")
  expect read_turn("{number}=top", []) fails :bad_form
  side = each("", "side", "Top", "top ", "=top", "top,2=top")
  expect read_turn("1={side}", []) fails :unknown_side
}

test "a piece can't be named twice, however its number is written" {
  number = each("0", "1", "9".repeat(30))
  earlier = [read_turn("{number}=top", []), read_turn("2=top", [])]
  expect read_turn("{each("", "00")}{number}={each("top", "back")}", earlier) fails :named_twice
  expect read_turn("1{number}=top", earlier).number == "1{number}"
}
