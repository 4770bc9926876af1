import ./actions { Restore }
import ./rebuild
import ./samples { listed_in, numbered, older, saved_after }

// Carries out the dismissal, and returns the numbers of the actions that went.
fn Snapshot.dismiss(edit self, number: Int) -> List<Int> {
  request = request_for(self, number)
  expect refusal(self, request) is none
  dismissed = carry_out(self, request, @through + 1)
  expect dismissed.next.board == @board and dismissed.next.through == @through + 1
  self = dismissed.next
  dismissed.lines.map(line => line.number)
}

fn Snapshot.refusal_of(self, number: Int) -> Refusal? { refusal(self, request_for(self, number)) }

test "only a listed action can be dismissed, and only once" {
  var saved = saved_after("note a - One; vote v a 500")
  expect saved.dismiss(2) == [2]
  number = each(0..=4)
  expect saved.refusal_of(number) == :not_listed(number)
  expect restore.refusal(saved, Restore { number }) == :not_listed(number)
}

test "dependents go too, directly or not, and other lines keep their places and reasons" {
  var saved = saved_after("move x -; group g typo G; group h g H; move y -; rename h I")
  before = copy saved.set_aside
  expect saved.dismiss(2) == [2, 3, 5]
  expect saved.set_aside == [before[0], before[3]] and saved.links.is_empty()
}

test "so does one that would wait, whichever line the list gives as its reason" {
  var saved = saved_after("group g typo G; group h typo H; nest g h")
  number = each(1, 2)
  expect saved.dismiss(number) == [number, 3] and saved.set_aside.size == 1
}

test "and one that would be outdated" {
  var saved = saved_after("note a - One; group h typo H; move a h; move a -")
  expect saved.dismiss(2) == [2, 3]
}

test "a dependent can be dismissed alone, and then doesn't come back with its source" {
  var saved = saved_after("group g typo G; group h g H; rename h I; rename g J")
  expect saved.dismiss(2) == [2, 3]
  expect restore.dependents(saved, 1) == [4]
}

test "a doubt outlasts its line, and a delete that's listed only for the doubt stays" {
  var saved = saved_after("note a - One; note a - Clash; delete a; save; delete a")
  expect saved.dismiss(2) == [2, 3] and listed_in(saved) == ["4: delete a"]
  expect listed_in(saved_after("delete a", from: saved)) == ["4: delete a", "6: delete a"]
}

test "an older list is dismissed by its reasons" {
  var saved = older("group g typo G; group h typo H; group k g K; nest g h")
  expect saved.dismiss(1) == [1, 3] and saved.dismiss(2) == [2, 4]
}

fn with_damage(remains: Text) -> Snapshot {
  rebuild.next_snapshot(Snapshot {}, numbered([:unreadable(remains)]))
}

test "a damaged journal line can be dismissed" {
  var saved = with_damage("f9a")
  expect saved.dismiss(1) == [1] and saved.set_aside.is_empty()
}

test "but isn't taken for the action that had its number, or the other way around" {
  (damaged, intact) = (with_damage("f9a"), saved_after("move x -"))
  expect refusal(damaged, request_for(intact, 1)) == :not_listed(1)
  expect refusal(intact, request_for(damaged, 1)) == :not_listed(1)
}

test "on a list that has turned out differently, it takes just what it took before" {
  request = request_for(saved_after("group g typo G; rename g H; save; rename g I"), 1)
  rebuilt = saved_after("{each("group g typo G", "voter v 1")}; rename g H; rename g I")
  expect refusal(rebuilt, request) is none
  expect listed_in(carry_out(rebuilt, request, 4).next) == ["3: rename g I"]
}
