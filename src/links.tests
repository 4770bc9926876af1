import ./samples { saved_after }

// Lists the links, as in "3<1,2" when action 3 depends on actions 1 and 2.
fn summary(lines: Str) -> Text {
  saved_after(lines).links
    .map((number, link) => "{number}<{link.sources().map(source => "{source}").join(",")}")
    .join(" ")
}

test "a dependent is linked to each listed line that it depends on" {
  expect summary("group g typo G; note a typo One; move a g; note b g Two; nest g g")
    == "3<1,2 4<1 5<1,1"
}

test "a link goes to the last line to add the id, unless that was resent and set aside" {
  clash = "note a - One; group g typo G; note a - Clash"
  expect summary("{clash}; note a - Other; move a g") == "5<2,4"
  expect summary("{clash}; note a typo One; move a g") == "5<2,3"
  expect summary("{clash}; note a - One; move a g") == "5<2"
}

test "links last, and a delete that's listed only for a doubt has no source" {
  expect summary("note a - One; note a - Clash; delete a; save; delete a") == "3<2 4<"
}
