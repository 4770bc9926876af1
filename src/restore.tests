import ./actions { Place }
import ./boards { Voter }
import ./restore_model { PlainFolder }
import ./samples {
  Pick, Start, Step, actions_of, board_of, listed_in, number_at, numbered, older, saved_after,
  script,
}
import ./outline
import ./audit
import ./dismiss

// Carries out the restore, and returns its replies.
fn Snapshot.restore(edit self, number: Int, id: Text? = none, group: Text? = none) -> List<Text> {
  place = group.map(word => Place { group: if word == "-" { none } else { word } })
  request = Restore { number, id, place }
  expect refusal(self, request) is none
  restored = carry_out(self, request, @through + 1, dismissed: Set())
  self = restored.next
  restored.outcomes.map(outcome => outline.notice(outcome))
}

fn Snapshot.send(edit self, lines: Str) { self = saved_after(lines, from: self) }

test "a refusal gives the first thing that's wrong" {
  saved = saved_after("note a - One; group g - G; note a - Clash; delete a; group g - Clash")
  expect refusal(saved, Restore { number: 1, id: "a" }) == :not_listed(1)
  expect refusal(saved, Restore { number: 4, id: "a" }) == :unsuitable(4)
  expect refusal(saved, Restore { number: 3, id: "a" }) == :id_taken("a")
  expect refusal(saved, Restore { number: 5, id: "g" }) == :id_taken("g")
  expect refusal(saved, Restore { number: 3, id: each(none, some("g")) }) is none
  expect refusal(saved, Restore { number: 5, id: each(none, some("a")) }) is none
}

test "dependents come back, directly or not, and other lines stay listed" {
  var saved = saved_after("group g typo G; note x typo X; note a g One; rewrite a Two")
  expect saved.restore(1, group: "-")
    == ["restored 1: group g - G", "restored 3: note a g One", "restored 4: rewrite a Two"]
  expect saved.board == board_of("group g - G; note a g Two") and saved.through == 5
  expect listed_in(saved) == ["2: note x typo X"] and saved.links.is_empty()
}

test "a dependent keeps an id that meant another line's group" {
  var saved = saved_after("group g typo G; group h g H; group g h Inner; note a g One; nest h -")
  _ = saved.restore(1, "top", "-")
  expect saved.board == board_of("group top - G; group h - H; group g h Inner; note a g One")
}

test "a dependent of two lines waits for the second, whichever comes back first" {
  var saved = saved_after("note a - One; group g - G; group g - New; note a - Clash; move a g")
  if each(true, false) {
    expect saved.restore(3, "h")[1] == "set-aside 5 (it depends on action 4): move a h"
    expect saved.restore(4, "b")[1] == "restored 5: move b h"
  } else {
    expect saved.restore(4, "b")[1] == "set-aside 5 (it depends on action 3): move b g"
    expect saved.restore(3, "h")[1] == "restored 5: move b h"
  }

  expect saved.board == board_of("note a - One; group g - G; group h - New; note b h Clash")
}

test "a dependent's two groups are told apart, even once they have one id" {
  var saved = saved_after("group g - G; group h - H; group g - New; group h typo Lost; nest g h")
  saved.send("ungroup g")
  expect saved.restore(4, "g")[1] == "set-aside 5 (it depends on action 3): nest g g"
  expect saved.restore(3, "k")[1] == "set-aside 5 (it depends on action 4): nest k g"
}

test "a line that fails again keeps its place and its dependents, with their corrections" {
  var saved = saved_after("note a typo One; note x typo X; rewrite a Two")
  _ = saved.restore(1, "b")
  expect listed_in(saved) == ["1: note b typo One", "2: note x typo X", "3: rewrite b Two"]
  _ = saved.restore(1, "c", "-")
  expect saved.board == board_of("note c - Two") and listed_in(saved) == ["2: note x typo X"]
}

test "dependents are judged together, on today's board" {
  var saved = saved_after("voter v 1; note a typo One; vote v a 2; vote v a -1; vote w a 1")
  expect saved.restore(2, group: "-")[1..] == [
    "restored 3: vote v a 2",
    "restored 4: vote v a -1",
    "set-aside 5 (w would use more dots than allowed): vote w a 1",
  ]
  saved.send("voter w 1")
  expect saved.restore(5) == ["restored 5: vote w a 1"]
}

test "a dependent's delete doesn't take a note that has had its id since" {
  var saved = saved_after("group g typo G; note a g One; delete a; save; note a - Other")
  expect saved.restore(1, group: "-")[2] == "set-aside 3 (it depends on action 2): delete a"
  expect saved.board.notes["a"].text == "Other" and saved.in_doubt == Map.of_pairs([("a", 2)])
}

test "a delete that's listed for a doubt doesn't come along, and needs the doubt to end" {
  var saved = saved_after("note a - One; note a - Clash; save; delete a")
  expect saved.restore(2, "b") == ["restored 2: note b - Clash"]
  expect saved.restore(3) == ["set-aside 3 (it depends on action 2): delete a"]
  saved.send("note a - One")
  expect saved.restore(3) == ["restored 3: delete a"] and saved.board == board_of("note b - Clash")
}

test "a restored line that counts as resent ends a doubt, even one that began after it was sent" {
  var saved = saved_after("note a - One; group h typo H; note a h One; save; note a - Clash")
  expect saved.in_doubt.has("a")
  expect saved.restore(2, group: "-")[1] == "restored 3: note a h One" and saved.in_doubt.is_empty()
}

test "a rewrite that was tried too soon still comes back with its own note" {
  var saved = saved_after("note a - One; note a - Clash; rewrite a Fixed")
  expect saved.restore(3) == ["set-aside 3 (it depends on action 2): rewrite a Fixed"]
  expect saved.restore(2, "b")[1] == "restored 3: rewrite b Fixed"
}

test "a rewrite that's restored onto another note doesn't come back with its own" {
  var saved =
    saved_after("note a - One; note b - Two; group c - C; note a - Clash; rewrite a Fixed")
  expect refusal(saved, Restore { number: 5, id: each("a", "c") }) == :unsuitable(5)
  expect saved.restore(5, "b") == ["restored 5: rewrite b Fixed"] and saved.in_doubt.has("a")
  expect saved.restore(4, "c") == ["restored 4: note c - Clash"]
}

test "a dependent can be restored by its own number, and then isn't made again" {
  var saved = saved_after("group g typo G; note a g One; rewrite a Two")
  expect saved.restore(2, group: "-") == ["restored 2: note a - One", "restored 3: rewrite a Two"]
  expect saved.restore(1, group: "-") == ["restored 1: group g - G"]
}

const stray_move = "note a - One; group k - Keep; group h typo Ideas; move a h"

test "a move is outdated by a later action that put its note somewhere, in any save" {
  later = each("move a k", "move a -", "note a - One", "delete a; note a k New")
  var saved = saved_after("{stray_move}; {each("", "save;")} {later}")
  before = copy saved.board.notes
  expect saved.restore(3, group: "-")[1] == "outdated 4: move a h"
  expect saved.board.notes == before and saved.set_aside.is_empty() and saved.links.is_empty()
}

test "it isn't outdated by other work, or by a move that was set aside" {
  var saved = saved_after("{stray_move}; {each("rewrite a Two", "move a typo", "group a k A")}")
  expect saved.restore(3, group: "-")[1] == "restored 4: move a h"
}

test "nor is a move of a note that has gone" {
  var saved = saved_after("{stray_move}; move a k; {each("", "save;")} delete a")
  expect saved.restore(3, group: "-")[1] == "set-aside 4 (that note isn't on the board): move a h"
}

test "a nest can be outdated, and gets the new id, even if its parent doesn't come back" {
  var saved = saved_after("group g - G; group h typo H; nest g h; nest g -")
  expect saved.restore(2, "j", each(none, some("-")))[1] == "outdated 3: nest g j"
}

test "a restored move counts by its own number" {
  var saved = saved_after("{stray_move}; group j typo More; move a j")
  (first, second, reply) = each((3, 5, "restored 6: move a j"), (5, 3, "outdated 4: move a h"))
  _ = saved.restore(first, group: "-")
  expect saved.restore(second, group: "-")[1] == reply and saved.board.notes["a"].group == "j"
}

test "a move of a listed note isn't outdated by work on the note whose id it had" {
  var saved = saved_after("note a - One; group k - K; note a - Clash; move a k; save; move a -")
  expect saved.restore(3, "b")[1] == "restored 4: move b k"
}

test "a move that waited is outdated by one that came back without it" {
  var saved = saved_after("note a - One; group h typo H; note a - Clash; move a h; move a -")
  _ = saved.restore(3, "b")
  expect saved.restore(2, group: "-")[1] == "outdated 4: move b h"
}

test "a move that's restored by its own number is never outdated" {
  var saved = saved_after("{stray_move}; move a -")
  expect saved.restore(4, group: "k") == ["restored 4: move a k"]
}

test "an older list is restored by its reasons, without its deletes and rewrites" {
  var saved = older("group g typo G; note a g One; rewrite a Two; delete a; move a g")
  expect saved.restore(1, "h", "-")
    == ["restored 1: group h - G", "restored 2: note a h One", "restored 5: move a h"]
  expect listed_in(saved) == ["3: rewrite a Two", "4: delete a"]
  expect saved.restore(3) == ["restored 3: rewrite a Two"]
}

test "an older line gets the new id, though its reason is another line" {
  var saved = older("group g - Old; group g - New; group j g J; nest j -; nest g j")
  _ = saved.restore(2, "h")
  expect saved.board == board_of("group g - Old; group j - J; group h j New")
}

test "but not once a later line has had the id" {
  var saved = older("group g typo G; group j g J; group g j Inner; note a g One")
  _ = saved.restore(1, "h", "-")
  expect saved.board == board_of("group h - G; group j h J; group g j Inner; note a g One")
}

test "lines that are set aside on an older board are like any others" {
  var saved = older("note a - One; note a - Two; rewrite a 2")
  saved.send("note a - Three; rewrite a 3")
  expect saved.restore(4, "c") == ["restored 4: note c - Three", "restored 5: rewrite c 3"]
}

// A save's actions, and then some restores, and some dismissals by their positions in the list.
data Round { mistake: Mistake, steps: List<Step>, picks: List<Pick>, dismissals: Positions }
type Positions = List<u8> where it.size <= 3
type Rounds = List<Round> where it.size <= 6

// Generated steps seldom have many dependents, so each day begins with one of these.
table Mistake | lines: Str {
  no_mistake  | ""
  lost_group  | "group b typo x"
  two_clashes | "group a - x; note a - x"
  chain       | "group b - x; group c b x; note b c x; note c - x"
}

fn day_of(start: Start, round: Round, saved: Snapshot) -> List<Entry> {
  opening = if saved.through == 0 { script(start.lines) } else { [] }
  numbered(opening + script(round.mistake.lines) + actions_of(round.steps), after: saved.through)
}

test "it matches a slow model, and passes the audit" (start: Start, rounds: Rounds) {
  set_time_limit(120s)
  var saved = Snapshot {}, plain = PlainFolder {}
  for round in rounds {
    day = day_of(start, round, saved)
    saved = rebuild.next_snapshot(saved, day, dismissed: Set())
    plain.save(day)
    for pick in round.picks {
      request = pick.request(saved)
      expected =
        plain.restore(request.number, request.id, request.place.map(place => place.group else "-"))
      expect (refusal(saved, request) is none) == (expected is not none)
      if expected is none { continue }

      restored = carry_out(saved, request, saved.through + 1, dismissed: Set())
      lines = restored.lines()
      expect audit.passes(audit.before_restore(saved, lines), lines, restored.next)
      saved = restored.next
      expect expected == restored.outcomes.map(outcome => {
        fate = outline.notice(outcome).cut(' ').0
        "{fate} {outcome.entry.number}: {outcome.entry.action.line()}"
      })

      expect saved.board == plain.board.board() and saved.in_doubt == plain.judged.in_doubt
      expect saved.set_aside.map(item => (item.entry, some(item.reason))) == plain.set_aside()
    }

    for position in round.dismissals {
      request = dismiss.request_for(saved, number_at(position, saved))
      expected = plain.dismiss(request.number)
      expect (dismiss.refusal(saved, request) is none) == (expected is not none)
      if expected is none { continue }

      dismissed = dismiss.carry_out(saved, request, saved.through + 1)
      saved = dismissed.next
      expect expected == dismissed.lines().map(line => "{line.number}: {line.action.line()}")
      expect saved.board == plain.board.board() and saved.in_doubt == plain.judged.in_doubt
      expect saved.set_aside.map(item => (item.entry, some(item.reason))) == plain.set_aside()
    }
  }
}

// This follows README.md's advice.
test "any listed text can be got rid of, at no cost to another note" (
  start: Start,
  rounds: Rounds,
) {
  set_time_limit(120s)
  var before = Snapshot {}
  for round in rounds {
    before = rebuild.next_snapshot(before, day_of(start, round, before), dismissed: Set())
  }

  for item in before.set_aside {
    number = item.entry.number
    var saved = copy before
    match item.entry.action {
      :add_note(_, _, _) => _ = saved.restore(number, "spare", "-")
      :edit_note(_, _) => {
        saved.send("note spare - Spare")
        _ = saved.restore(number, "spare")
      }
      else => continue
    }

    saved.send("delete spare")
    expect saved.set_aside.all(other => other.entry.number != number)

    // A dependent vote can leave behind a new voter, with no allowance and no dots.
    saved.board.voters.retain((name, voter) => before.board.voters.has(name) or voter != Voter {})
    expect saved.board == before.board and saved.in_doubt == before.in_doubt
  }
}

test "an older board and its rebuild agree from their first restore on" (
  before: Round,
  rounds: Rounds,
) {
  set_time_limit(120s)
  morning = day_of(:full, before, Snapshot {})
  var rebuilt = rebuild.next_snapshot(Snapshot {}, morning, dismissed: Set())
  var live = Snapshot { ..rebuilt, links: Map() }
  for round in rounds {
    day = day_of(:full, round, live)
    live = rebuild.next_snapshot(live, day, dismissed: Set())
    rebuilt = rebuild.next_snapshot(rebuilt, day, dismissed: Set())
    for pick in round.picks {
      request = Restore { ..pick.request(live), last_unlinked: older_lists.last_unlinked(live) }
      if refusal(live, request) is not none { continue }
      live = carry_out(live, request, live.through + 1, dismissed: Set()).next
      rebuilt = carry_out(rebuilt, request, rebuilt.through + 1, dismissed: Set()).next
      expect rebuilt == live
    }

    // A dismissal leaves the links that only the rebuild has, for the first restore to drop.
    for position in round.dismissals {
      request = dismiss.request_for(live, number_at(position, live))
      expect dismiss.refusal(rebuilt, request) == dismiss.refusal(live, request)
      if dismiss.refusal(live, request) is not none { continue }
      live = dismiss.carry_out(live, request, live.through + 1).next
      rebuilt = dismiss.carry_out(rebuilt, request, rebuilt.through + 1).next
      expect Snapshot { ..rebuilt, links: live.links } == live
    }
  }
}
