import ./actions { Place }
import ./samples { script }

fn line_after(line: Str, id: Text? = none, place: Place? = none) -> Text? {
  corrected(script(line)[0], Restore { number: 1, id, place })?.line()
}

const in_k = Place { group: "k" }

test "a note or a group can get another id, another place or both" {
  expect line_after("note a g One", id: "b") == "note b g One"
  expect line_after("group g g Loop", id: "h") == "group h g Loop"
  expect line_after("note a g One", place: Place { group: none }) == "note a - One"
  expect line_after("group g - Pains", "h", in_k) == "group h k Pains"
}

test "a move or a nest can only get another place" {
  expect line_after("move a g", place: in_k) == "move a k"
  expect line_after("nest g -", place: in_k) == "nest g k"
  expect line_after(each("move a g", "nest g -"), "b", each(none, some(in_k))) is none
}

test "a rewrite can only get another note" {
  expect line_after("rewrite a New") == "rewrite a New"
  expect line_after("rewrite a New", id: "b") == "rewrite b New"
  expect line_after("rewrite a New", each(none, some("b")), in_k) is none
}

test "any other line comes back only as it is, and damage doesn't at all" {
  line = each("delete a", "rename g New", "ungroup g", "voter v 1", "vote v a 1")
  expect line_after(line) == line
  expect line_after(line, id: "b") is none and line_after(line, place: in_k) is none
  expect corrected(:unreadable("f9a"), Restore { number: 1 }) is none
}

test "a new id goes only to the subject, or the destination, that came from that line" {
  (line, for_subject, for_destination) = each(
    ("note a a a", "note a a a", "note a z a"),
    ("rewrite a a", "rewrite z a", "rewrite a a"),
    ("move a a", "move z a", "move a z"),
    ("delete a", "delete z", "delete a"),
    ("group a a a", "group a a a", "group a z a"),
    ("rename a a", "rename z a", "rename a a"),
    ("nest a a", "nest z a", "nest a z"),
    ("ungroup a", "ungroup z", "ungroup a"),
    ("voter a 1", "voter a 1", "voter a 1"),
    ("vote a a 1", "vote a z 1", "vote a a 1"),
  )
  action = script(line)[0]
  link = Link { subject: 1, destination: 2 }
  expect redirected(action, link, 1, "z").line() == for_subject
  expect redirected(action, link, 2, "z").line() == for_destination
  expect redirected(action, link, 3, "z") == action
}
