// Dismissing a listed action.
import server/scenarios { check_concurrent, power_loss, run_command }
import ../main { with_tool }
import ../samples { board_of }
import ./helpers { board_and_listed, rebuild_from_journal, record_lines, replies_to, shown }

with scenarios

test "a dismissed action is off the list for good" {
  with_tool(() => {
    morning = """
      group g - Pains; group h g Billing; note a h One; voter ana 2; vote ana a 500; nest g h;
      dismiss 5
      """
    expect replies_to(morning, exit_code: 1) == """
      ready 0
      ok 1
      ok 2
      ok 3
      ok 4
      ok 5
      ok 6
      set-aside 5 (ana would use more dots than allowed): vote ana a 500
      set-aside 6 (group h would be inside itself): nest g h
      saved 6
      ok 7
      dismissed 5: vote ana a 500
      saved 7

      """
    expect replies_to("dismiss 6", exit_code: 0)
      == "ready 7\nok 8\ndismissed 6: nest g h\nsaved 8\n"
    later = "dismiss 5; restore 6; vote ana a 1; dismiss; dismiss -1; dismiss 6 as b; dismiss 9"
    expect replies_to(later, exit_code: 1) == """
      ready 8
      refused line 1: action 5 isn't set aside
      refused line 2: action 6 isn't set aside
      ok 9
      refused line 4: expected dismiss NUMBER
      refused line 5: expected dismiss NUMBER
      refused line 6: expected dismiss NUMBER
      saved 9
      refused line 7: action 9 isn't set aside

      """
    expect shown() == """
      Saved through action 9.

      Board:
        [g] Pains
          [h] Billing
            a: One  (1 dot: ana 1)

      Dots used:
        ana: 1 of 2

      """
  })
}

test "a dismissal takes its dependents, and leaves the rest to be restored" {
  with_tool(() => {
    day = """
      note a - One; group g - Pains; save; group g - Ideas; group k g Later; move a k;
      rename g Notions; group t typo Risks; nest t g; move a t; dismiss 3
      """
    expect replies_to(day, exit_code: 1) == """
      ready 0
      ok 1
      ok 2
      saved 2
      ok 3
      ok 4
      ok 5
      ok 6
      ok 7
      ok 8
      ok 9
      set-aside 3 (it would overwrite another group with that id): group g - Ideas
      set-aside 4 (it depends on action 3): group k g Later
      set-aside 5 (it depends on action 4): move a k
      set-aside 6 (it depends on action 3): rename g Notions
      set-aside 7 (group t would be lost in a missing group): group t typo Risks
      set-aside 8 (it depends on action 3): nest t g
      set-aside 9 (it depends on action 7): move a t
      saved 9
      ok 10
      dismissed 3: group g - Ideas
      dismissed 4: group k g Later
      dismissed 5: move a k
      dismissed 6: rename g Notions
      dismissed 8: nest t g
      saved 10

      """
    expect shown() == """
      Saved through action 10.

      Board:
        a: One
        [g] Pains

      Set aside:
        7: group t typo Risks
          because group t would be lost in a missing group
        9: move a t
          because it depends on action 7

      """
    expect replies_to("restore 7 in -", exit_code: 0)
      == "ready 10\nok 11\nrestored 7: group t - Risks\nrestored 9: move a t\nsaved 11\n"
  })
}

test "a dismissed delete doesn't come back with its note" {
  with_tool(() => {
    day = """
      note a - One; voter ana 2; note a - Clash; vote ana a 1; delete a; dismiss 5; restore 3 as b
      """
    expect replies_to(day, exit_code: 1) == """
      ready 0
      ok 1
      ok 2
      ok 3
      ok 4
      ok 5
      set-aside 3 (it would overwrite another note with that id): note a - Clash
      set-aside 4 (it depends on action 3): vote ana a 1
      set-aside 5 (it depends on action 3): delete a
      saved 5
      ok 6
      dismissed 5: delete a
      saved 6
      ok 7
      restored 3: note b - Clash
      restored 4: vote ana b 1
      saved 7

      """
  })
}

test "a dismissal that would lose a note is refused, until the note is deleted" {
  with_tool(() => {
    _ = replies_to("group g typo G; note a g One", exit_code: 1)
    expect replies_to("dismiss 1", exit_code: 1)
      == "ready 2\nrefused line 1: dismissing that would lose the note's text in action 2\n"
    expect replies_to("restore 2 in -; delete a; dismiss 1", exit_code: 0)
      .ends_with("saved 4\nok 5\ndismissed 1: group g typo G\nsaved 5\n")
    expect run_command("show w --json").stdout.contains(`"set_aside":[]`)
  })
}

test "whatever fails, a dismissal happens wholly or not at all, and wholly if it got its ok" {
  set_time_limit(120s)
  with_tool(() => {
    _ = replies_to("note a - One; group g typo G; move a g; rename g H; move x -", exit_code: 1)
    before = (board_of("note a - One"), 4)
    after = (board_of("note a - One"), 1)
    replies = simulate(() => record_lines("dismiss 2\n")).stdout
    expect board_and_listed() == after
      or (board_and_listed() == before and not replies.contains("dismissed"))

    expect run_command("save w").exit_code <= 1
    recovered = board_and_listed()
    expect recovered == after or (recovered == before and not replies.contains("ok"))

    power_loss()
    expect rebuild_from_journal().exit_code == 1 and board_and_listed() == recovered
  })
}

test "of a writer that dismisses an action and one that restores it, only one does" {
  with_tool(() => {
    _ = replies_to("group g typo G; rename g H", exit_code: 1)
    check_concurrent(
      "record w",
      "record w",
      reads: ["show w"],
      busy: ["another boardsaver"],
      first_input: "dismiss 1\n",
      second_input: each("restore 1 in -\n", "dismiss 1\n"),
    )
  })
}
