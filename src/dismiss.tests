import json
import ./actions { Restore }
import ./journal { Batch }
import ./rebuild
import ./samples { listed_in, numbered, older, saved_after, script }

// Carries out the dismissal, and returns the numbers of the actions that went.
fn Snapshot.dismiss(edit self, number: Int) -> List<Int> {
  request = request_for(self, number)
  expect refusal(self, request) is none
  dismissed = carry_out(self, request, @through + 1)
  expect dismissed.next.board == @board and dismissed.next.through == @through + 1
  self = dismissed.next
  dismissed.lines().map(line => line.number)
}

fn Snapshot.refusal_of(self, number: Int) -> Refusal? { refusal(self, request_for(self, number)) }

test "only a listed action can be dismissed, and only once" {
  var saved = saved_after("note a - One; vote v a 500")
  expect saved.dismiss(2) == [2]
  number = each(0..=4)
  expect saved.refusal_of(number) == :not_listed(number)
  expect restore.refusal(saved, Restore { number }) == :not_listed(number)
}

test "dependents go too, directly or not, and other lines keep their places and reasons" {
  var saved = saved_after("move x -; group g typo G; group h g H; move y -; rename h I")
  before = copy saved.set_aside
  expect saved.dismiss(2) == [2, 3, 5]
  expect saved.set_aside == [before[0], before[3]] and saved.links.is_empty()
}

test "so does one that would wait, whichever line the list gives as its reason" {
  var saved = saved_after("group g typo G; group h typo H; nest g h")
  number = each(1, 2)
  expect saved.dismiss(number) == [number, 3] and saved.set_aside.size == 1
}

test "and one that would be outdated" {
  var saved = saved_after("note a - One; group h typo H; move a h; move a -")
  expect saved.dismiss(2) == [2, 3]
}

test "a dependent can be dismissed alone, and then doesn't come back with its source" {
  var saved = saved_after("group g typo G; group h g H; rename h I; rename g J")
  expect saved.dismiss(2) == [2, 3]
  expect restore.dependents(saved, 1) == [4]
}

test "a doubt outlasts its line, and a delete that's listed only for the doubt stays" {
  var saved = saved_after("note a - One; note a - Clash; delete a; save; delete a")
  expect saved.dismiss(2) == [2, 3] and listed_in(saved) == ["4: delete a"]
  expect listed_in(saved_after("delete a", from: saved)) == ["4: delete a", "6: delete a"]
}

test "an older list is dismissed by its reasons" {
  var saved = older("group g typo G; group h typo H; group k g K; nest g h")
  expect saved.dismiss(1) == [1, 3] and saved.dismiss(2) == [2, 4]
}

fn with_damage(remains: Text) -> Snapshot {
  rebuild.next_snapshot(Snapshot {}, numbered([:unreadable(remains)]), dismissed: Set())
}

test "a damaged journal line can be dismissed" {
  var saved = with_damage("f9a")
  expect saved.dismiss(1) == [1] and saved.set_aside.is_empty()
}

test "but isn't taken for the action that had its number, or the other way around" {
  (damaged, intact) = (with_damage("f9a"), saved_after("move x -"))
  expect refusal(damaged, request_for(intact, 1)) == :not_listed(1)
  expect refusal(intact, request_for(damaged, 1)) == :not_listed(1)
}

test "on a list that has turned out differently, it takes just what it took before" {
  request = request_for(saved_after("group g typo G; rename g H; save; rename g I"), 1)
  rebuilt = saved_after("{each("group g typo G", "voter v 1")}; rename g H; rename g I")
  expect refusal(rebuilt, request) is none
  expect listed_in(carry_out(rebuilt, request, 4).next) == ["3: rename g I"]
}

test "it's refused if a note's text would be lost, and names the first such line" {
  saved = saved_after("note a - One; group g typo G; note b g Two; note a - Clash; rewrite x Three")
  expect saved.refusal_of(2) == :loses_text(3)
  number = each(3, 4, 5)
  expect saved.refusal_of(number) == :loses_text(number)
  expect saved_after("group g typo G; note a g One; note b g Two").refusal_of(1) == :loses_text(2)
}

test "a note that has been sent again can be dismissed, but not another with its words" {
  var saved = saved_after("note a typo One; note b typo One; save; note a - One")
  expect saved.dismiss(1) == [1] and saved.refusal_of(2) == :loses_text(2)
}

test "so can one of two lines for the same note, but not both" {
  var saved = saved_after("group g typo G; note a g One; note a g One")
  expect saved.refusal_of(1) == :loses_text(2)
  (first, second) = each((2, 3), (3, 2))
  expect saved.dismiss(first) == [first] and saved.refusal_of(second) == :loses_text(second)
}

test "a note goes with its own delete" {
  var saved = saved_after("group g typo G; note a g One; note a g One; rewrite a Two; delete a")
  expect saved.dismiss(1) == [1, 2, 3, 4, 5]
}

test "even if another note had its id in between, and is on the board" {
  var saved = saved_after("group g typo G; note a g One; note a g Two; note a g One; delete a")
  saved = saved_after("note a - Two", from: saved)
  expect saved.dismiss(1) == [1, 2, 3, 4, 5]
}

test "or a line in between was resent" {
  var saved = saved_after("note a - One; group g typo G; note a g Two; note a g One; delete a")
  expect saved.dismiss(2) == [2, 3, 4, 5]
}

test "but not with one that was meant for another note, or came before it, or stays listed" {
  lines = each("note a g One; note a g Two; delete a", "note a g One; delete a; note a g One")
  expect saved_after("group g typo G; {lines}").refusal_of(1) is some(:loses_text(_))
  expect saved_after("note a - One; note a - Clash; save; delete a").refusal_of(2) == :loses_text(2)
  expect older("note a - One; note a - Clash; delete a").refusal_of(2) == :loses_text(2)
}

test "a rewrite gives up the old text, and its own has to last" {
  expect saved_after("note a - One; note a - Clash; rewrite a Two").refusal_of(2) == :loses_text(3)
}

test "a damaged line stays if it has a note's text in it" {
  (line, has_text) =
    each(("note a - One", true), ("rewrite a One", true), ("move a -; delete a", false))
  saved = with_damage(json.encode(Batch { first: 1, actions: script(line) }))
  expect (saved.refusal_of(1) == :loses_text(1)) == has_text
}
