// What a save sets aside, and the doubts that it leaves.
import server/scenarios { CommandResult, run_command }
import ../main { with_tool }
import ./helpers { record_lines, set_aside_from, shown }

with scenarios

test "a harmful action and its dependents are listed, and the rest are saved" {
  with_tool(() => {
    replies = """
      ready 0
      ok 1
      ok 2
      ok 3
      set-aside 1 (group g would be inside itself): group g g Loop
      set-aside 2 (it depends on action 1): note a g One
      saved 3

      """
    expect record_lines("group g g Loop\nnote a g One\nnote b - Two\n")
      == CommandResult { exit_code: 1, stdout: replies }

    // A corrected action can be sent again.
    expect record_lines("note a - One\n").exit_code == 0
    expect shown().contains("  a: One\n  b: Two\n") and shown().contains("2: note a g One")
  })
}

const one_in_pains = "group g - Pains; note a g One; save"

test "a stray ungroup is set aside, and not the notes that follow it" {
  with_tool(() => {
    expect set_aside_from("{one_in_pains}; ungroup g; note b g Two; move a -")
      == ["set-aside 3 (note b would be lost in a missing group): ungroup g"]
    expect shown().contains("Board:\n  a: One\n  [g] Pains\n    b: Two\n\n")
  })
}

test "a stray ungroup is set aside, and not the groups that follow it" {
  with_tool(() => {
    expect set_aside_from("{one_in_pains}; ungroup g; group h g Billing; note b h Two; delete a")
      == ["set-aside 3 (group h would be lost in a missing group): ungroup g"]
  })
}

test "an ungroup is kept once its group has been empty" {
  with_tool(() => {
    expect set_aside_from("{one_in_pains}; ungroup g; move a -; note b g Two")
      == ["set-aside 5 (note b would be lost in a missing group): note b g Two"]
  })
}

test "an ungroup is kept once its group is back, though its note is lost elsewhere" {
  with_tool(() => {
    expect set_aside_from("{one_in_pains}; ungroup g; move a typo; group g - Gains")
      == ["set-aside 4 (note a would be lost in a missing group): move a typo"]
  })
}

test "an action that was blamed only because of another is put back" {
  with_tool(() => {
    expect set_aside_from("{one_in_pains}; move a h; nest g h; group h g Billing; note b h Two")
      == ["set-aside 4 (group g would be lost in a missing group): nest g h"]
  })
}

test "a resent note is set aside alone" {
  with_tool(() => {
    morning = "group g - Pains; note a g One; move a -; ungroup g; voter ana 3; save"
    expect set_aside_from("{morning}; note a g One; vote ana a 1; rewrite a One better")
      == ["set-aside 6 (note a would be lost in a missing group): note a g One"]
    expect shown().contains("Board:\n  a: One better  (1 dot: ana 1)\n\n")
  })
}

test "a resent group is set aside alone" {
  with_tool(() => {
    later = "note b g Two; rename g Pain points; note c g Three"
    expect set_aside_from("group g - Pains; save; group g g Pains; {later}")
      == ["set-aside 2 (group g would be inside itself): group g g Pains"]
  })
}

test "a resent line that's a dependent has none of its own, unlike one with other text" {
  with_tool(() => {
    later = "group h typo Lost; note a h One; vote ana a 1; note a - Other; vote ana a 1"
    expect set_aside_from("note a - One; voter ana 2; save; {later}") == [
      "set-aside 3 (group h would be lost in a missing group): group h typo Lost",
      "set-aside 4 (it depends on action 3): note a h One",
      "set-aside 6 (it would overwrite another note with that id): note a - Other",
      "set-aside 7 (it depends on action 6): vote ana a 1",
    ]
  })
}

const clash_then_delete = "note a - One; note a - Clash; save; delete a"

test "a delete that's meant for a clash doesn't remove the first note after a save" {
  with_tool(() => {
    expect set_aside_from(clash_then_delete) == [
      "set-aside 2 (it would overwrite another note with that id): note a - Clash",
      "set-aside 3 (it depends on action 2): delete a",
    ]
    expect shown().contains("Board:\n  a: One\n\n")
  })
}

test "a note stays in doubt over saves and runs, until it's resent" {
  with_tool(() => {
    _ = set_aside_from(clash_then_delete)
    replies = """
      ready 3
      ok 4
      ok 5
      saved 5
      ok 6
      set-aside 6 (it depends on action 2): rewrite a Clash, fixed
      saved 6

      """
    expect record_lines("voter ana 2\nvote ana a 1\nsave\nrewrite a Clash, fixed\n")
      == CommandResult { exit_code: 1, stdout: replies }
    expect record_lines("note a - One\nrewrite a One, better\nsave\nrewrite a One, best\n")
      == CommandResult { stdout: "ready 6\nok 7\nok 8\nsaved 8\nok 9\nsaved 9\n" }
    expect shown() == """
      Saved through action 9.

      Board:
        a: One, best  (1 dot: ana 1)

      Dots used:
        ana: 1 of 2

      Set aside:
        2: note a - Clash
          because it would overwrite another note with that id
        3: delete a
          because it depends on action 2
        6: rewrite a Clash, fixed
          because it depends on action 2

      """
  })
}

test "a dependent can start a doubt, and a resent line that's set aside doesn't count" {
  with_tool(() => {
    lost = "group h typo Lost; note a h Clash; note b h Two; note c h Three"
    later = "note a typo One; rewrite a New; delete b; delete c"
    expect set_aside_from("note a - One; note b - Two; {lost}; save; {later}") == [
      "set-aside 3 (group h would be lost in a missing group): group h typo Lost",
      "set-aside 4 (it depends on action 3): note a h Clash",
      "set-aside 5 (it depends on action 3): note b h Two",
      "set-aside 6 (it depends on action 3): note c h Three",
      "set-aside 7 (note a would be lost in a missing group): note a typo One",
      "set-aside 8 (it depends on action 4): rewrite a New",
      "set-aside 10 (that note isn't on the board): delete c",
    ]
  })
}

test "show --json lists the notes in doubt, each with the line that put it there" {
  with_tool(() => {
    _ = set_aside_from("note a - One; note b - Two; note a - Clash; note c typo Lost")
    expect run_command("show w --json").stdout.ends_with(`,"in_doubt":{"a":3}}` + "\n")
    expect record_lines("note a - One\n").exit_code == 0
    expect run_command("show w --json").stdout.ends_with(`,"in_doubt":{}}` + "\n")
  })
}
