// Reads actions from standard input, and prints each as it was understood.
import io
import ./actions

fn main() -> u8 {
  input = io.read_stdin() catch e { return io.report(3, "boardsaver: {e}") }
  for line in input.utf8_lossy().lines() {
    action = actions.parse(line) catch e { return io.report(1, "expected {e.expected}") }
    Console.print(action.line())
  }

  0
}
