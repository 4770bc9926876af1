test "each action is written as it was read" {
  line = each(
    "note n1 - Prices  are unclear",
    "note n1 pains Qualité 👍",
    "rewrite n1 Prices are hidden",
    "move n1 pains",
    "move n1 -",
    "delete n1",
    "group pains - Pain points",
    "rename pains What hurts",
    "nest pains all",
    "ungroup pains",
    "voter ana 3",
    "vote ana n1 -1",
    "restore 4",
    "restore 4 as n2",
    "restore 4 in -",
    "restore 4 as in in as",
    "dismiss 4",
  )
  expect parse(line).line() == line
}

test "blanks between the words don't matter" {
  expect parse("  note\tn1  -  two  words ") == :add_note("n1", none, "two  words")
  expect parse("vote ana n1 +2 ") == :vote("ana", "n1", 2)
}

test "a malformed line is told what was expected" {
  expect parse("note n1 pains") fails Malformed { expected: "note ID GROUP TEXT" }
  expect parse("note - pains text") fails Malformed { expected: "note ID GROUP TEXT" }
  expect parse("delete n1 n2") fails Malformed { expected: "delete ID" }
  expect parse("voter ana -1") fails Malformed { expected: "voter NAME DOTS" }
  expect parse("vote ana n1 2147483648") fails Malformed { expected: "vote NAME NOTE DOTS" }
  expect parse(each("", "erase n1")) fails Malformed { .. }
}

test "so is a malformed restore" {
  operands = each("", "four", "-4", "4 5", "4 as", "4 as -", "4 in", "4 in g as n", "4 as n as m")
  expect parse("restore {operands}") fails Malformed {
    expected: "restore NUMBER [as ID] [in GROUP]",
  }
}

test "and a malformed dismissal" {
  operands = each("", "four", "-4", "4 5", "4 as b", "9223372036854775808")
  expect parse("dismiss {operands}") fails Malformed { expected: "dismiss NUMBER" }
}

test "whatever is accepted reads back the same" (verb: Verb, words: [Text; 3]) {
  action = parse("{verb.name} {words.join(" ")}") catch _ { return }
  expect parse(action.line()) == action
}
