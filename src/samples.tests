// Boards and actions for the tests.
import ./actions { Action }
import ./boards { Board }

// Reads actions that are separated by semicolons.
pub fn script(lines: Str) -> List<Action> {
  lines.split(';').filter(line => not line.is_blank()).map(line => {
    actions.parse(line) catch _ { panic("a test has a malformed action") }
  })
}

pub fn board_of(lines: Str) -> Board {
  var board = Board {}
  for action in script(lines) { board.apply(action) }
  board
}
