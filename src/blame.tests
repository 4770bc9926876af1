import ./model { slow_first_harmful }
import ./samples { Start, Step, actions_of, board_of, plain_board_of, script }

fn blame_all(good: Board, all: [Action]) -> Culprit? {
  var attempt = Attempt.new(good)
  for action in all { attempt.apply(action) }
  attempt.first_harmful(good, all)
}

fn culprit_of(lines: Str) -> Culprit? {
  blame_all(board_of("group g - G; group h g H; note n g text; voter v 1"), script(lines))
}

test "the action that began a fault is blamed, however long ago that was" {
  expect culprit_of("note m - text; ungroup g; rewrite n new; vote v m 1")
    == Culprit { index: 1, harm: :fault(:lost_note("n")) }
}

test "a fault that was mended blames nobody" {
  expect culprit_of("ungroup g; move n -; nest h -") is none
  expect culprit_of("nest g h; nest h -; vote v n 2; vote v n -1; vote v n 1")
    == Culprit { index: 4, harm: :fault(:overspent("v")) }
}

test "an ungroup is blamed while anything is in its group, even if that changes" {
  expect culprit_of("ungroup g; note m g new; delete n; ungroup g; move m g; nest h -")
    == Culprit { index: 0, harm: :fault(:lost_note("m")) }
}

test "an ungroup's reason names what's still in its group, and has been for longest" {
  expect culprit_of("ungroup g; note m g new; move n typo")
    == Culprit { index: 0, harm: :fault(:lost_group("h")) }
}

test "an ungroup isn't blamed once its group has been empty or back" {
  expect culprit_of("ungroup h; note m h new")?.index == 1
  expect culprit_of("ungroup g; nest h -; move n g; move n typo")?.index == 3
  expect culprit_of("ungroup g; group g - G; ungroup g")?.index == 2
}

test "the action that closed a circle is blamed, and not one that widened it" {
  expect culprit_of("group i h I; nest g h; nest g i")?.index == 1
}

test "a misfit is blamed even though the board looks sound" {
  expect culprit_of("move n h; note n g other")
    == Culprit { index: 1, harm: :misfit(:overwrites_note) }
}

test "it blames the same action as a check after every step" (start: Start, steps: List<Step>) {
  set_time_limit(120s)
  good = plain_board_of(start.lines)
  var all = actions_of(steps)

  // Each culprit is removed in turn, since an early one would hide the rest.
  loop {
    expected = slow_first_harmful(good, all)
    expect blame_all(good.board(), all)?.index == expected
    _ = all.remove(expected else break)
  }
}
