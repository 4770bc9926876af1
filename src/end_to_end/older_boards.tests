// Boards that an older version saved.
import server/scenarios { write_file }
import ../main { with_tool }
import ./helpers { listed_numbers, rebuild_from_journal, replies_to, saved_snapshot, shown }

with scenarios

// The version before `restore` wrote these two files.
const older_board: List<Text> = [
  `85374c26 {"through":6,"board":{"notes":{"a":{"text":"One"}},"groups":{},"voters":{}},`,
  `"set_aside":[{"entry":{"number":2,"action":{"add_group":["h","typo","H"]}},`,
  `"reason":{"harmful":{"fault":{"lost_group":"h"}}}},{"entry":{"number":3,`,
  `"action":{"add_note":["b","h","Two"]}},"reason":{"depends_on":2}},{"entry":{"number":4,`,
  `"action":{"edit_note":["b","2"]}},"reason":{"depends_on":3}},{"entry":{"number":5,`,
  `"action":{"move_note":["a","h"]}},"reason":{"depends_on":2}}],"in_doubt":{}}`,
  "\n",
]

const older_journal: List<Text> = [
  `e40c0e04 {"first":1,"actions":[{"add_note":["a",null,"One"]},{"add_group":["h","typo","H"]},`,
  `{"add_note":["b","h","Two"]},{"edit_note":["b","2"]},{"move_note":["a","h"]},`,
  `{"move_note":["a",null]}],"then_save":false}`,
  "\n",
  `e792d56b {"first":7,"actions":[],"then_save":true}`,
  "\n",
]

test "an older board can be restored, and its journal then rebuilds the same board and list" {
  with_tool(() => {
    write_file("w/board", older_board.join(""))
    write_file("w/journal", older_journal.join(""))
    expect replies_to("note c typo Three; rewrite c 3; restore 2 in -", exit_code: 1).ends_with(
      "restored 2: group h - H\nrestored 3: note b h Two\nrestored 5: move a h\nsaved 9\n"
    )
    expect replies_to("restore 7 in h", exit_code: 0).contains("restored 8: rewrite c 3")
    before = saved_snapshot()
    expect before.set_aside.map(item => item.entry.number) == [4]
    expect rebuild_from_journal().exit_code == 1 and saved_snapshot() == before
  })
}

test "an older board's entry can be dismissed, and a rebuild takes no more than that did" {
  with_tool(() => {
    write_file("w/board", older_board.join(""))
    write_file("w/journal", older_journal.join(""))

    // Its rewrite isn't known to be a dependent, though a rebuild finds that it is.
    expect replies_to("note b - Two; dismiss 2", exit_code: 0).ends_with(
      "dismissed 2: group h typo H\ndismissed 3: note b h Two\ndismissed 5: move a h\nsaved 8\n"
    )
    before = shown()
    expect rebuild_from_journal().exit_code == 1 and shown() == before and listed_numbers() == [4]
  })
}

test "an older list's dependents get the new id, and its rewrite comes back by its own number" {
  with_tool(() => {
    write_file("w/board", concat([
      `f63189a1 {"through":6,"board":{"notes":{"a":{"text":"One"}},"groups":{},"voters":{}},`,
      `"set_aside":[{"entry":{"number":2,"action":{"add_group":["h","typo","Ideas"]}},`,
      `"reason":{"harmful":{"fault":{"lost_group":"h"}}}},{"entry":{"number":3,`,
      `"action":{"add_note":["b","h","Two"]}},"reason":{"depends_on":2}},{"entry":{"number":4,`,
      `"action":{"edit_note":["b","Three"]}},"reason":{"depends_on":3}},{"entry":{"number":5,`,
      `"action":{"move_note":["a","h"]}},"reason":{"depends_on":2}}],"in_doubt":{}}`,
      "\n",
    ]))
    write_file("w/journal", concat([
      `746950be {"first":1,"actions":[{"add_note":["a",null,"One"]},{"add_group":["h","typo",`,
      `"Ideas"]},{"add_note":["b","h","Two"]},{"edit_note":["b","Three"]},{"move_note":["a",`,
      `"h"]},{"move_note":["a",null]}],"then_save":true}`,
      "\n",
    ]))
    expect replies_to("restore 2 as k in -; restore 4", exit_code: 0) == """
      ready 6
      ok 7
      restored 2: group k - Ideas
      restored 3: note b k Two
      restored 5: move a k
      saved 7
      ok 8
      restored 4: rewrite b Three
      saved 8

      """
  })
}
