// Restoring a listed action.
import server/scenarios { check_concurrent, power_loss, run_command }
import ../main { with_tool }
import ../samples { board_of }
import ./helpers { board_and_listed, rebuild_from_journal, record_lines, replies_to, shown }

with scenarios

test "a clash is restored under a new id, and the old id stays in doubt" {
  with_tool(() => {
    morning = """
      group g - Pains; note a g One; voter ana 2; note a g Clash; vote ana a 1;
      rewrite a Clash, fixed; restore 4 as b
      """
    expect replies_to(morning, exit_code: 1) == """
      ready 0
      ok 1
      ok 2
      ok 3
      ok 4
      ok 5
      ok 6
      set-aside 4 (it would overwrite another note with that id): note a g Clash
      set-aside 5 (it depends on action 4): vote ana a 1
      set-aside 6 (it depends on action 4): rewrite a Clash, fixed
      saved 6
      ok 7
      restored 4: note b g Clash
      restored 5: vote ana b 1
      restored 6: rewrite b Clash, fixed
      saved 7

      """
    later = """
      restore 4; delete a; restore 8 as c; restore 8 in g; note a g One; restore eight;
      restore 8
      """
    expect replies_to(later, exit_code: 1) == """
      ready 7
      refused line 1: action 4 isn't set aside
      ok 8
      set-aside 8 (it depends on action 4): delete a
      saved 8
      refused line 3: action 8 can't be restored that way
      refused line 4: action 8 can't be restored that way
      ok 9
      refused line 6: expected restore NUMBER [as ID] [in GROUP]
      saved 9
      ok 10
      restored 8: delete a
      saved 10

      """
    expect shown() == """
      Saved through action 10.

      Board:
        [g] Pains
          b: Clash, fixed  (1 dot: ana 1)

      Dots used:
        ana: 1 of 2

      """
  })
}

test "a restored group's dependents wait, or are set aside again, or come back" {
  with_tool(() => {
    day = """
      group g - Pains; note a g One; note k - Kept; save; group g - Ideas; note a - Clash;
      move a g; note k g Second; move k -; note c g Three; restore 4 as g; restore 4 as h;
      restore 5 as b
      """
    expect replies_to(day, exit_code: 1) == """
      ready 0
      ok 1
      ok 2
      ok 3
      saved 3
      ok 4
      ok 5
      ok 6
      ok 7
      ok 8
      ok 9
      set-aside 4 (it would overwrite another group with that id): group g - Ideas
      set-aside 5 (it would overwrite another note with that id): note a - Clash
      set-aside 6 (it depends on action 4): move a g
      set-aside 7 (it depends on action 4): note k g Second
      set-aside 8 (it depends on action 7): move k -
      set-aside 9 (it depends on action 4): note c g Three
      saved 9
      refused line 11: g is already on the board
      ok 10
      restored 4: group h - Ideas
      set-aside 6 (it depends on action 5): move a h
      set-aside 7 (it would overwrite another note with that id): note k h Second
      set-aside 8 (it depends on action 7): move k -
      restored 9: note c h Three
      saved 10
      ok 11
      restored 5: note b - Clash
      restored 6: move b h
      saved 11

      """
    expect shown() == """
      Saved through action 11.

      Board:
        k: Kept
        [g] Pains
          a: One
        [h] Ideas
          b: Clash
          c: Three

      Set aside:
        7: note k h Second
          because it would overwrite another note with that id
        8: move k -
          because it depends on action 7

      """
  })
}

test "a restore can be tried again, and doesn't undo a later move" {
  with_tool(() => {
    morning = """
      note a - One; note b - Two; group k - Keep; group h typo Ideas; move a h; move b h;
      move a k; note b - Clash; move b h; save; delete b; restore 8 as c in typo;
      restore 8 in -
      """
    expect replies_to(morning, exit_code: 1) == """
      ready 0
      ok 1
      ok 2
      ok 3
      ok 4
      ok 5
      ok 6
      ok 7
      ok 8
      ok 9
      set-aside 4 (group h would be lost in a missing group): group h typo Ideas
      set-aside 5 (it depends on action 4): move a h
      set-aside 6 (it depends on action 4): move b h
      set-aside 8 (it would overwrite another note with that id): note b - Clash
      set-aside 9 (it depends on action 4): move b h
      saved 9
      ok 10
      set-aside 10 (it depends on action 8): delete b
      saved 10
      ok 11
      set-aside 8 (note c would be lost in a missing group): note c typo Clash
      set-aside 9 (it depends on action 4): move c h
      saved 11
      ok 12
      restored 8: note c - Clash
      set-aside 9 (it depends on action 4): move c h
      saved 12

      """
    later = "restore 4 in k"
    expect replies_to(later, exit_code: 0) == """
      ready 12
      ok 13
      restored 4: group h k Ideas
      outdated 5: move a h
      restored 6: move b h
      restored 9: move c h
      saved 13

      """
    expect shown() == """
      Saved through action 13.

      Board:
        [k] Keep
          a: One
          [h] Ideas
            b: Two
            c: Clash

      Set aside:
        10: delete b
          because it depends on action 8

      """
  })
}

test "a rewrite is restored onto the note that it was meant for, and the first stays in doubt" {
  with_tool(() => {
    day = """
      note a - One; note a - Clash; save; rewrite a Clash2; restore 3 as b; restore 2 as b;
      restore 3 as a; restore 3 as b in -; restore 3 as b; delete a
      """
    expect replies_to(day, exit_code: 1) == """
      ready 0
      ok 1
      ok 2
      set-aside 2 (it would overwrite another note with that id): note a - Clash
      saved 2
      ok 3
      set-aside 3 (it depends on action 2): rewrite a Clash2
      saved 3
      refused line 5: action 3 can't be restored that way
      ok 4
      restored 2: note b - Clash
      saved 4
      refused line 7: action 3 can't be restored that way
      refused line 8: action 3 can't be restored that way
      ok 5
      restored 3: rewrite b Clash2
      saved 5
      ok 6
      set-aside 6 (it depends on action 2): delete a
      saved 6

      """
    expect shown() == """
      Saved through action 6.

      Board:
        a: One
        b: Clash2

      Set aside:
        6: delete a
          because it depends on action 2

      """
  })
}

test "a rewrite can be restored onto a spare note, to be rid of it" {
  with_tool(() => {
    day = "rewrite x Typo; note spare - Spare; restore 1 as spare; delete spare"
    expect replies_to(day, exit_code: 1) == """
      ready 0
      ok 1
      ok 2
      set-aside 1 (that note isn't on the board): rewrite x Typo
      saved 2
      ok 3
      restored 1: rewrite spare Typo
      saved 3
      ok 4
      saved 4

      """
  })
}

test "whatever fails, a restore happens wholly or not at all, and wholly if it got its ok" {
  set_time_limit(120s)
  with_tool(() => {
    _ = replies_to("voter v 9; note a - One; note a - Two; vote v a 1; rewrite a 2", exit_code: 1)
    before = (board_of("voter v 9; note a - One"), 3)
    after = (board_of("voter v 9; note a - One; note b - 2; vote v b 1"), 0)
    replies = simulate(() => record_lines("restore 3 as b\n")).stdout
    expect board_and_listed() == after
      or (board_and_listed() == before and not replies.contains("restored"))

    expect run_command("save w").exit_code <= 1
    expect board_and_listed() == after
      or (board_and_listed() == before and not replies.contains("ok"))

    // An app that didn't hear may send it again, and the vote still counts once.
    expect record_lines("restore 3 as b\n").exit_code <= 1
    power_loss()
    expect board_and_listed() == after
    expect rebuild_from_journal().exit_code == 1 and board_and_listed() == after
  })
}

test "of two writers that restore one action at once, only one does" {
  with_tool(() => {
    _ = replies_to("note a - One; note a - Two", exit_code: 1)
    check_concurrent(
      "record w",
      "record w",
      reads: ["show w"],
      busy: ["another boardsaver"],
      first_input: "restore 2 as b\n",
      second_input: "restore 2 as c\n",
    )
  })
}
