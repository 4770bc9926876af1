import ./boards { Board }
import ./model { PlainBoard, does_lasting_harm, slow_first_harmful }
import ./samples {
  Name, Start, Step, actions_of, board_of, numbered, plain_board_of, saved_after, script, sound_day,
}

const start = "group g - G; note n g first; voter v 1; vote v n 1"

fn rebuilt(lines: Str, dismissed: [Int] = []) -> Snapshot {
  saved_after(lines, from: Snapshot { board: board_of(start) }, dismissed: dismissed)
}

// Lists what was set aside, as in "1 2<1" when action 1 is harmful and action 2 depends on it.
fn summary(next: Snapshot) -> Text {
  next.set_aside
    .map(item => match item.reason {
      :harmful(_) | :dismissed => "{item.entry.number}"
      :depends_on(source) => "{item.entry.number}<{source}"
    })
    .join(" ")
}

test "an app may pass through a broken board on its way to a sound one" {
  lines = "ungroup g; move n -; note m - second; vote v m 1; vote v n -1"
  expect rebuilt(lines) == Snapshot { through: 5, board: board_of("{start}; {lines}") }
}

test "later actions that don't depend on the harmful one are kept in order" {
  next = rebuilt("ungroup g; rewrite n second; note m g other; rewrite n third")
  expect summary(next) == "1"
  expect next.board == board_of("{start}; rewrite n third; note m g other")
}

test "dependence carries on from a group to its notes, and to their votes" {
  next = rebuilt("group h typo H; note m h lost; note k g kept; voter v 2; vote v m 1; move n h")
  expect summary(next) == "1 2<1 5<2 6<1"
  expect next.board == board_of("{start}; note k g kept; voter v 2")
}

test "deleting a note that took another's id doesn't delete the other" {
  next = rebuilt("note n g second; rewrite n third; delete n")
  expect summary(next) == "1 2<1 3<1" and next.board == board_of(start)
}

// Like `rebuilt`, after a save at which action 1 put n in doubt.
fn rebuilt_in_doubt(lines: Str) -> Snapshot { rebuilt("note n g second; save; {lines}") }

test "a note in doubt can be moved and voted on, and stays in doubt" {
  next = rebuilt_in_doubt("move n -; vote v n -1; group n - N; rename n M; ungroup n; delete n")
  expect summary(next) == "1 7<1" and next.board == board_of("{start}; move n -; vote v n -1")
}

test "a doubt goes by the last line to add the id" {
  expect summary(rebuilt_in_doubt("delete n; note n g third; delete n")) == "1 2<1 3 4<3"
  expect rebuilt_in_doubt("note n g third").in_doubt == Map.of_pairs([("n", 2)])
  expect summary(rebuilt_in_doubt("delete n; note n g first; delete n")) == "1 2<1"
  expect summary(rebuilt_in_doubt("note n g first; note n g second; delete n")) == "1 3 4<3"
}

test "an id that's used again doesn't depend on its earlier use" {
  next = rebuilt("group h typo H; note m h one; delete m; note m g two; rewrite m three")
  expect summary(next) == "1 2<1 3<2" and next.board == board_of("{start}; note m g three")
}

test "a resent line is judged by the rebuilt board at that point" {
  expect summary(rebuilt("rewrite n second; note n typo second; rewrite n third")) == "2"
  expect summary(rebuilt("rewrite n second; note n g first; delete n")) == "2 3<2"
  expect summary(rebuilt("delete n; note n typo first; rewrite n second")) == "2 3<2"
  expect summary(rebuilt("note m typo one; note m typo one; rewrite m two")) == "1 2 3<2"
}

test "what follows a resent line depends on what it would have without that line" {
  expect summary(rebuilt("note n g second; note n typo first; rewrite n third")) == "1 2 3<1"
}

test "a resent line that's kept puts its note where it says, and what follows is kept" {
  next = rebuilt("note n g second; note n - first; rewrite n third")
  expect summary(next) == "1" and next.board == board_of("{start}; move n -; rewrite n third")
}

test "a vote that was sent twice doesn't stop its voter from moving the dot" {
  next = rebuilt("note m g other; vote v n 1; vote v m 1; vote v n -1")
  expect summary(next) == "2" and next.board.voters["v"].dots == Map.of_pairs([("m", 1)])
}

test "a voter who goes over, comes back and goes over again loses the last vote" {
  expect summary(rebuilt("note m g other; vote v n 1; vote v n -1; vote v m 1")) == "4"
}

test "an action is set aside if it does harm once another has been" {
  next = rebuilt("group h typo H; move n h; ungroup g")
  expect summary(next) == "1 2<1 3" and next.board == board_of(start)
}

test "an action isn't blamed for a fault that it only hid for a while" {
  expect summary(rebuilt("group h g H; nest g h; ungroup h; group h g H")) == "2"
  expect summary(rebuilt("note m typo one; note m g two")) == "1"
}

test "a resent line doesn't use up a later action's retry" {
  // The last line is blamed for a circle, and has to be retried once `nest g h` is out.
  expect summary(rebuilt("nest g h; group h g H")) == "1"
  expect summary(rebuilt("group g h G; nest g h; group h g H")) == "1 2"

  // With the last line kept, this resent one does no harm after all.
  expect summary(rebuilt("note n h first; nest g h; group h g H")) == "2"
}

test "an action that has run out of retries is put back if it does no harm" {
  next = rebuilt("note a typo one; note b typo two; note b - three; note a - four")
  expect summary(next) == "1 2" and next.board == board_of("{start}; note b - three; note a - four")
}

test "so is one that was blamed only because that action was out" {
  next = rebuilt("move n h; nest g h; group h g H")
  expect summary(next) == "2" and next.board == board_of("{start}; group h g H; move n h")
}

test "its dependents come back with it, apart from a harmful one" {
  next = rebuilt("move n h; nest g h; group h g H; note a h one; nest h typo; note b h two")
  expect summary(next) == "2 5"
}

test "the first harmful action stays out, though it's harmless once a later one is out too" {
  expect summary(rebuilt("note m g other; vote v m 1; vote v n 5; vote v n -1")) == "2 3"
}

test "an action that's harmless alone stays out, if its dependent clashes with one that's kept" {
  expect summary(rebuilt("move n h; nest g h; group h g H; note a h one; note a - two"))
    == "1 2 3 4<3"
}

fn listed_as_dismissed(next: Snapshot) -> List<Int> {
  next.set_aside.filter(item => item.reason is :dismissed).map(item => item.entry.number)
}

test "only a dismissed delete or rewrite that would be made is listed as dismissed" {
  next = rebuilt("rewrite n new; move n -; delete x; delete n", dismissed: [1, 2, 3, 4])
  expect summary(next) == "1 3 4" and listed_as_dismissed(next) == [1, 4]
  expect next.board == board_of("{start}; move n -")
}

test "so is one that would be made only once another is out" {
  next = rebuilt("delete n; delete n; rewrite n new", dismissed: [1, 2, 3])
  expect listed_as_dismissed(next) == [1, 2, 3] and next.board == board_of(start)
}

test "the rest of the day is judged without a dismissed action" {
  next = rebuilt("delete n; note n g second; delete n", dismissed: [1])
  expect summary(next) == "1 2 3<2" and next.board == board_of(start)
}

test "culprits that come to light in reverse order don't take exponential time" {
  notes = List.filled_by(40, n => "note m{n} h{39 - n} text")
  groups = List.filled_by(40, n => "group h{n} typo title")
  expect rebuilt((notes + groups).join(";")).set_aside.size == 80
}

test "nor do resent lines that come to light in reverse order" {
  lines = List.filled_by(80, n => if n % 2 == 0 { "group g g G" } else { "group g typo G" })
  next = rebuilt(lines.join(";"))
  expect next.set_aside.size == 80 and next.board == board_of(start)
}

// Rebuilds a sound day with one more action in it, and expects the day's own board.
fn expect_costs_only_itself(good: PlainBoard, day: [Action], at: Int, stray: Action) {
  next = next_snapshot(
    Snapshot { board: good.board() },
    numbered(day[..at] + [stray] + day[at..]),
    dismissed: Set(),
  )
  expect summary(next) == "{at + 1}" and next.board == good.after_all(day).board()
}

test "a stray ungroup costs a sound day nothing else" (steps: List<Step>) {
  set_time_limit(120s)
  good = plain_board_of(Start.full.lines)
  day = sound_day(good, steps)
  for at in 0..=day.size {
    for group in Name.all {
      stray: Action = :remove_group(group.name)
      from_then_on = good.through(day[..at] + [stray] + day[at..])
      if from_then_on[at + 1..].all(board => board.is_missing_and_in_use(group.name)) {
        expect_costs_only_itself(good, day, at, stray)
      }
    }
  }
}

// Returns a line for each note and group on the board that resends it to this place.
fn resends(board: Board, place: Text) -> List<Action> {
  notes: List<Action> = board.notes.map((id, note) => :add_note(id, place, note.text))
  notes + board.groups.map((id, group) => Action.add_group(id, place, group.title))
}

test "a line that's resent to a missing group costs a sound day nothing else" (steps: List<Step>) {
  set_time_limit(120s)
  good = plain_board_of(Start.full.lines)
  day = sound_day(good, steps)
  for at, board in good.through(day) {
    for resent in resends(board.board(), "gone") {
      // If a later action puts it somewhere else, the line does no harm.
      if day[at..].all(later => later.displaces() != resent.displaces()) {
        expect_costs_only_itself(good, day, at, resent)
      }
    }
  }
}

test "any day is judged as if a resent line before it had never been sent" (
  steps: List<Step>,
  doubted: List<Name>,
) {
  set_time_limit(120s)
  in_doubt = Map.of(doubted, note => (copy note.name, -1))
  good = Snapshot { board: board_of(Start.full.lines), in_doubt }
  day = numbered(actions_of(steps))
  without = next_snapshot(good, day, dismissed: Set())
  for resent in ["a", "b", "c", "gone"].flat_map(place => resends(good.board, place)) {
    next = next_snapshot(good, [Entry { number: 0, action: resent }] + day, dismissed: Set())
    if next.set_aside.first()?.entry.number == 0 {
      expect next.set_aside[1..] == without.set_aside and next.board == without.board
    }
  }
}

// These two read the words of an action's line, and so share nothing with the methods of Action.
fn added_name(action: Action) -> Text? {
  words = action.line().words().map(word => copy word)
  if words[0] == "note" or words[0] == "group" { "{words[0]} {words[1]}" } else { none }
}

fn needed_names(action: Action) -> List<Text> {
  match action.line().words().list()[..] {
    ["note" | "group", _, group, ..] | ["rename" | "ungroup", group, ..] => ["group {group}"]
    ["rewrite" | "delete", note, ..] | ["vote", _, note, _] => ["note {note}"]
    ["move", note, group] => ["note {note}", "group {group}"]
    ["nest", group, parent] => ["group {group}", "group {parent}"]
    else => []
  }
}

fn kept_without(blamed: [Int], good: PlainBoard, all: [Action]) -> List<Int> {
  var kept = List<Int>(), board = copy good, added = List<Text?>()
  for index, action in all {
    sources = needed_names(action).filter_map(name => added.find_last_where(each => each == name))
    is_doubted = action is :delete_note(id) | :edit_note(id, _)
      and good.in_doubt.has(id)
      and not added.has("note {id}")
    is_kept = not blamed.has(index) and not is_doubted and sources.all(source => kept.has(source))
    added.push(if not is_kept and board.is_resent(action) { none } else { added_name(action) })
    if is_kept {
      kept.push(index)
      board = board.after(action)
    }
  }

  kept
}

// Returns the blamed actions, and those whose blame is firm.
fn slow_search(good: PlainBoard, all: [Action]) -> (List<Int>, List<Int>) {
  var blamed = List<Int>(), retried = List<Int>(), started_afresh = List<Int>()
  var firm = List<Int>()
  loop {
    kept = kept_without(blamed, good, all)
    kept_actions = kept.map(index => all[index])
    at = slow_first_harmful(good, kept_actions) else return (blamed, firm)
    culprit = kept[at]
    firm.retain(index => index < culprit)
    if blamed.all(index => index < culprit) { firm.push(culprit) }
    if good.after_all(kept_actions[..at]).is_resent(all[culprit]) {
      for index in culprit + 1..all.size {
        has_history = blamed.has(index) or retried.has(index)
        if has_history and started_afresh.count(each => each == index) < 8 {
          started_afresh.push(index)
          blamed.retain(each => each != index)
          retried.retain(each => each != index)
        }
      }
    }

    retrying = blamed.filter(index => index > culprit and not retried.has(index))
    retried.append(retrying)
    blamed.retain(index => not retrying.has(index))
    blamed.push(culprit)
  }
}

fn slow_put_back(
  index: Int,
  blamed: [Int],
  cleared: [Int],
  good: PlainBoard,
  all: [Action],
) -> List<Int>? {
  settled = kept_without(blamed, good, all) + cleared + [index]
  var others = blamed.filter(other => other != index)
  loop {
    kept = kept_without(others, good, all)
    at = slow_first_harmful(good, kept.map(each => all[each])) else return others
    if settled.has(kept[at]) { return none }
    others.push(kept[at])
  }
}

fn slow_kept(good: PlainBoard, all: [Action]) -> List<Int> {
  var (blamed, firm) = slow_search(good, all)
  var cleared = List<Int>()
  for _round in 0..all.size {
    count = cleared.size
    for index in 0..all.size {
      if not blamed.has(index) or firm.has(index) { continue }
      blamed = slow_put_back(index, blamed, cleared, good, all) else continue
      cleared.push(index)
      firm.retain(each => each < index)
    }

    if cleared.size == count { break }
  }

  kept_without(blamed, good, all)
}

test "it matches a slow model, and the board is sound" (from: Start, steps: List<Step>) {
  set_time_limit(120s)
  good = plain_board_of(from.lines)
  pending = numbered(actions_of(steps))
  kept = slow_kept(good, actions_of(steps))
  expected = good.after_all(kept.map(index => pending[index].action))

  next = next_snapshot(Snapshot { board: good.board() }, pending, dismissed: Set())
  expect next.board == expected.board() and expected.faults().is_empty()
  expect next.set_aside.map(item => item.entry)
    == pending.filter(entry => not kept.has(entry.number - 1))
}

test "it matches the slow model when some actions were dismissed" (
  from: Start,
  steps: List<(Step, Bool)>,
) {
  set_time_limit(120s)
  good = plain_board_of(from.lines)
  pending = numbered(actions_of(steps.map(step => step.0)))
  dismissed = pending.filter(entry => steps[entry.number - 1].1)
  unwanted =
    dismissed.filter(entry => entry.action.line().words().first() is some("delete" | "rewrite"))

  // Those that would be made are taken out of the day, as if they had never been sent.
  var left_out = List<Entry>(), kept = List<Entry>()
  loop {
    day = pending.filter(entry => not left_out.has(entry))
    kept = slow_kept(good, day.map(entry => entry.action)).map(index => day[index])
    made = kept.filter(entry => unwanted.has(entry))
    if made.is_empty() { break }
    left_out.append(made)
  }

  saved = Snapshot { board: good.board() }
  next = next_snapshot(saved, pending, Set.of(dismissed.map(entry => entry.number)))
  expect next.board == good.after_all(kept.map(entry => entry.action)).board()
  expect next.set_aside.map(item => item.entry) == pending.filter(entry => not kept.has(entry))
  expect listed_as_dismissed(next) == left_out.map(entry => entry.number).sorted()
  expect not left_out.is_empty() or next == next_snapshot(saved, pending, dismissed: Set())
}

// A `note` line, unless it was resent and set aside.
data Addition { id: Text, number: Int, is_kept: Bool }

test "it matches the slow model over several saves" (from: Start, days: List<List<Step>>) {
  set_time_limit(120s)
  var board = plain_board_of(from.lines), additions = List<Addition>()
  var saved = Snapshot { board: board.board() }
  for steps in days {
    pending = numbered(actions_of(steps), after: saved.through)
    kept = slow_kept(board, actions_of(steps))
    var left_out = List<Entry>()
    for index, entry in pending {
      is_kept = kept.has(index)
      if entry.action is :add_note(id, _, _) and (is_kept or not board.is_resent(entry.action)) {
        additions.push(Addition { id, number: entry.number, is_kept })
      }

      if is_kept { board = board.after(entry.action) } else { left_out.push(entry) }
    }

    doubted = board.board().notes
      .keys()
      .filter_map(id => additions.last_where(each => each.id == id).map(each => copy each))
      .filter(last => not last.is_kept)
    board.in_doubt = doubted.map(doubt => doubt.id)

    next = next_snapshot(saved, pending, dismissed: Set())
    expect next.board == board.board()
    expect next.set_aside[saved.set_aside.size..].map(item => item.entry) == left_out
    expect next.in_doubt == Map.of(doubted, doubt => (doubt.id, doubt.number))
    saved = next
  }
}

// Rule 4 from its own words, with nothing about the order of the search or its retries. An action
// that's listed as harmful does lasting harm in the day as it was sent, once the earlier ones on
// the list are out. Or else it would spoil the rebuilt day if it were put back.
fn expect_only_harm_is_set_aside(good: PlainBoard, all: [Action]) {
  next = next_snapshot(Snapshot { board: good.board() }, numbered(all), dismissed: Set())
  harmful = next.set_aside.filter(item => item.reason is :harmful(_))
  blamed = harmful.map(item => item.entry.number - 1)
  day_without = kept_without(blamed, good, all).map(index => all[index])
  expect day_without.size + next.set_aside.size == all.size
  expect next.board == good.after_all(day_without).board()
  expect slow_first_harmful(good, day_without) is none
  expect blamed.filter(index => is_innocent(index, blamed, good, all)) == []
}

fn is_innocent(index: Int, blamed: [Int], good: PlainBoard, all: [Action]) -> Bool {
  as_sent = kept_without(blamed.filter(other => other < index), good, all)
  if as_sent.find(index) is some(at) {
    each_board = good.through(as_sent.map(kept => all[kept]))
    if does_lasting_harm(each_board, all[index], at) { return false }
  }

  put_back = kept_without(blamed.filter(other => other != index), good, all)
  slow_first_harmful(good, put_back.map(kept => all[kept])) is none
}

test "only harmful actions and their dependents are set aside" (from: Start, steps: List<Step>) {
  set_time_limit(120s)
  expect_only_harm_is_set_aside(plain_board_of(from.lines), actions_of(steps))
}

// Generated days seldom have several actions that hide one another's faults, and these often do.
const tangling = """
  move n h; move n -; nest g h; group h g H; group h - H; ungroup g; ungroup h; note m h text;
  vote v n 1; vote v n -1
  """

test "only harmful actions are set aside in any day of four that can tangle" {
  set_time_limit(120s)
  good = plain_board_of(start)
  lines = script(tangling)
  for first in lines {
    for second in lines {
      for third in lines {
        for fourth in lines {
          expect_only_harm_is_set_aside(good, [first, second, third, fourth])
        }
      }
    }
  }
}

// This goes by what became of each action, and knows nothing of dependents or of where saves fall.
test "a note whose id is reused keeps its text until it's resent" (days: List<List<Step>>) {
  set_time_limit(120s)
  var saved = Snapshot { board: board_of(Start.full.lines) }
  var board = plain_board_of(Start.full.lines), at_risk = Map<Text, Text>()
  for steps in days {
    pending = numbered(actions_of(steps), after: saved.through)
    saved = next_snapshot(saved, pending, dismissed: Set())
    for entry in pending {
      is_kept = saved.set_aside.all(item => item.entry != entry)
      if entry.action is :add_note(id, _, text) and board.board().notes.get(id) is some(note) {
        if text != note.text { at_risk[id] = note.text } else if is_kept { at_risk.swap_remove(id) }
      }

      if is_kept { board = board.after(entry.action) }
      expect at_risk.all((id, text) => board.board().notes.get(id)?.text == text)
    }

    expect saved.board == board.board()
  }
}
