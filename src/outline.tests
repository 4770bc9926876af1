import ./rebuild
import ./samples { Start, Step, actions_of, board_of, numbered, saved_after }

test "an outline has the groups, the votes and what was set aside" {
  snapshot = saved_after("""
    group b - Second; group a - First; group c a Inner; note n10 a Ten; note n2 a Two;
    note deep c Deep; note loose - Loose; voter bo 1; voter ana 3; vote bo n2 1; vote ana n2 2;
    note gone typo Mislaid; rewrite gone Mislaid twice
    """)
  expect of(snapshot) == """
    Saved through action 13.

    Board:
      loose: Loose
      [a] First
        n2: Two  (3 dots: ana 2, bo 1)
        n10: Ten
        [c] Inner
          deep: Deep
      [b] Second

    Dots used:
      ana: 2 of 3
      bo: 1 of 1

    Set aside:
      12: note gone typo Mislaid
        because note gone would be lost in a missing group
      13: rewrite gone Mislaid twice
        because it depends on action 12

    """
}

test "text can't send commands to the terminal" {
  snapshot = saved_after("note a - \u{1b}[2J; note b typo \u{1b}[2J")
  expect not of(snapshot).has(0x1b) and not notice(snapshot.set_aside[0].outcome()).has(0x1b)
}

test "a tab in a text is shown as a tab" {
  snapshot = saved_after("note a - Cost\t40; note b typo Cost\t50")
  expect of(snapshot).contains("a: Cost\t40\n") and of(snapshot).contains("typo Cost\t50\n")
  expect notice(snapshot.set_aside[0].outcome()).ends_with("): note b typo Cost\t50")
}

// What a person may type or paste, and what would take over a terminal or reorder a line.
const ordinary: List<Text> = ["a", " ", "\t", "\\", "\"", "é", "\u{a0}", "\u{200d}", "👍"]
const dangerous: List<Text> = ["\u{0}", "\u{8}", "\r", "\u{1b}", "\u{7f}", "\u{9b}", "\u{202e}"]

test "a text is shown as it was sent, apart from what's dangerous" (picks: List<u8>) {
  all = ordinary + dangerous
  pieces = picks.map(pick => all[Int(pick) % all.size])
  sent = "<{pieces.join("")}>"
  expected =
    "<{pieces.map(piece => if dangerous.has(piece) { "\u{fffd}" } else { piece }).join("")}>"
  snapshot = saved_after("group g - {sent}; note a g {sent}; note b typo {sent}")
  expect of(snapshot).count(" {expected}\n") == 3
  expect notice(snapshot.set_aside[0].outcome()).ends_with("): note b typo {expected}")
}

test "every note and every action that was set aside is shown" (start: Start, steps: List<Step>) {
  snapshot = rebuild.next_snapshot(
    Snapshot { board: board_of(start.lines) },
    numbered(actions_of(steps)),
    dismissed: Set(),
  )
  shown = of(snapshot)
  expect snapshot.board.notes.all((id, note) => shown.contains(" {id}: {note.text}"))
  expect snapshot.set_aside.all(item => shown.contains(item.entry.action.line()))
}
