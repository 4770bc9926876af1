import ./samples { Start, Step, actions_of, board_of, plain_board_of, script }

test "notes and groups are added, changed and removed" {
  expect board_of("note n - old; rewrite n new; move n g") == board_of("note n g new")
  expect board_of("group g - old; rename g new; nest g h") == board_of("group g h new")
  expect board_of("note n - text; group g - title; delete n; ungroup g") == Board {}
}

test "dots add up, and go back to their voters when a note is deleted" {
  start = "voter ana 3; note n - text"
  expect board_of("{start}; vote ana n 2; vote ana n 1").voters["ana"].dots["n"] == 3
  expect board_of("{start}; vote ana n 2; vote ana n -2") == board_of(start)
  expect board_of("{start}; vote ana n 2; delete n") == board_of("voter ana 3")
}

fn misfit_of(line: Str) -> Misfit? {
  board_of("group g - title; note n g text").misfit(script(line)[0])
}

test "an action on something that isn't there, or over something that is, is a misfit" {
  expect misfit_of(each("rewrite x text", "move x g", "delete x")) == :no_such_note
  expect misfit_of(each("rename x title", "nest x g", "ungroup x")) == :no_such_group
  expect misfit_of("note n g other") == :overwrites_note
  expect misfit_of("group g - other") == :overwrites_group
  expect misfit_of(each("note n g text", "group g - title", "move n x", "ungroup g")) is none
}

test "each action fits and changes a board as it does a plain one" (
  from: Start,
  steps: List<Step>,
) {
  var board = board_of(from.lines), plain = plain_board_of(from.lines)
  for action in actions_of(steps) {
    expect (board.misfit(action) is none) == plain.fits(action)
    expect board.already_has(action) == plain.is_resent(action)
    board.apply(action)
    plain = plain.after(action)
    expect board == plain.board()
  }
}
