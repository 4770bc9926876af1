// Takes a listed action off the list, with its dependents, and makes none of them. It's refused
// if that would lose a note's text.
import ./actions { Dismissal, Entry }
import ./list_changes { Refusal }
import ./restore
import ./snapshots { Outcome, Save, SetAside, Snapshot }

// Returns what the line `dismiss NUMBER` asks of this list.
pub fn request_for(good: Snapshot, number: Int) -> Dismissal {
  // Whatever the action is, it's one of those that go.
  claim result.number == number
  claim if any item in good.set_aside { item.entry.number == number } {
    any item in good.set_aside { item.entry.number == number and goes(item, result) }
  }

  named = good.set_aside.first_where(item => item.entry.number == number)
  Dismissal {
    number,
    dependents: restore.dependents(good, number),
    is_of_damage: named?.entry.action is some(:unreadable(_)),
  }
}

pub fn refusal(good: Snapshot, request: Dismissal) -> Refusal? {
  claim (result is none) == is_allowed(good, request)

  (outcomes, staying) = divide(good.set_aside, request)
  if outcomes.is_empty() { return :not_listed(request.number) }
  :loses_text(try first_lost_text(good, staying, outcomes))
}

// The request mustn't be one that's refused. `number` is the dismissal's own.
pub fn carry_out(good: Snapshot, request: Dismissal, number: Int) -> Save {
  // Rules 12 and 7. The board and its doubts stay as they are.
  claim identical(result.next.board, good.board) and identical(result.next.in_doubt, good.in_doubt)
  claim result.next.through == number

  // Rule 10. The other lines keep their order and their reasons.
  claim result.outcomes.map(outcome => outcome.entry) == going(good.set_aside, request)
    and (every outcome in result.outcomes { outcome.fate is :dismissed })
    and result.next.set_aside == not_going(good.set_aside, request)

  // Rule 3. A dismissal that's allowed loses no note's text.
  claim if is_allowed(good, request) {
    survives_dismissal(good, result.outcomes.map(outcome => outcome.entry), result.next)
  }

  (outcomes, staying) = divide(good.set_aside, request)
  var next = Snapshot { ..good, through: number, set_aside: staying }
  for outcome in outcomes { next.links.swap_remove(outcome.entry.number) }
  Save { next, outcomes }
}

// Returns an outcome for each line that goes, and the lines that stay.
fn divide(listed: [SetAside], request: Dismissal) -> (List<Outcome>, List<SetAside>) {
  claim result.0.map(outcome => outcome.entry) == going(listed, request)
    and (every outcome in result.0 { outcome.fate is :dismissed })
    and result.1 == not_going(listed, request)

  numbers = Set.of(request.dependents + [request.number])
  var outcomes = List<Outcome>(), staying = List<SetAside>()
  for item in listed {
    // In a rebuild, a damaged line may have the number of an action that was on it.
    is_damage = item.entry.action is :unreadable(_)
    if numbers.has(item.entry.number) and is_damage == request.is_of_damage {
      outcomes.push(Outcome { entry: item.entry, fate: :dismissed })
    } else {
      staying.push(item)
    }
  }

  (outcomes, staying)
}

// Returns the number of the first line that can't leave the list unmade without losing a text.
fn first_lost_text(good: Snapshot, staying: [SetAside], outcomes: [Outcome]) -> Int? {
  spec leaving = outcomes.map(outcome => outcome.entry)
  claim (result is none) == loses_no_text(good, staying, leaving, 0)

  var excused = Set.of(staying.filter_map(item => match item.entry.action {
    :add_note(id, _, text) | :edit_note(id, text) => some((id, text))
    else => none
  }))

  // Going backward, these are the notes that a later line deletes or rewrites.
  var replaced = Set<(Text, Int?)>(), lost: Int? = none
  for at, outcome in reverse outcomes {
    invariant every id: Text, note: Int? {
      replaced.has((id, note)) == is_replaced(good, id, note, leaving, at)
    }

    invariant every id: Text, text: Text {
      excused.has((id, text))
        == ((any item in staying { writes(item.entry, id, text) })
          or is_withdrawn(good, id, text, leaving, at))
    }

    invariant (lost is none) == loses_no_text(good, staying, leaving, at)

    entry = outcome.entry
    note = origin(good, entry)
    if entry.action is :unreadable(remains) and shows_text(remains) { lost = entry.number }
    if entry.action is :add_note(id, _, text) | :edit_note(id, text) {
      if replaced.has((id, note)) { excused.add((id, text)) }
      is_on_board = good.board.notes.get(id) is some(shown) and shown.text == text
      if not is_on_board and not excused.has((id, text)) { lost = entry.number }
    }

    if entry.action is :edit_note(id, _) | :delete_note(id) { replaced.add((id, note)) }
  }

  lost
}

// Returns the number of the listed line that added the entry's note, since two may have one id.
fn origin(good: Snapshot, entry: Entry) -> Int? {
  if entry.action is :add_note(_, _, _) {
    entry.number
  } else {
    good.links.get(entry.number)?.subject
  }
}

// Whether a damaged journal line has the journal's name for a `note` or a `rewrite` in it.
fn shows_text(remains: Str) -> Bool {
  remains.contains("add_note") or remains.contains("edit_note")
}

spec fn goes(item: SetAside, request: Dismissal) -> Bool {
  (item.entry.number == request.number or request.dependents.has(item.entry.number))
    and (item.entry.action is :unreadable(_)) == request.is_of_damage
}

spec fn going(listed: [SetAside], request: Dismissal) -> [Entry] {
  listed.filter(item => goes(item, request)).map(item => item.entry)
}

spec fn not_going(listed: [SetAside], request: Dismissal) -> [SetAside] {
  listed.filter(item => not goes(item, request))
}

pub spec fn is_allowed(good: Snapshot, request: Dismissal) -> Bool {
  lines = going(good.set_aside, request)
  not lines.is_empty() and loses_no_text(good, not_going(good.set_aside, request), lines, 0)
}

// Rules 3 and 12. The board is as it was, and so is each listed line that isn't `leaving`. No text
// goes with those that are.
pub spec fn survives_dismissal(good: Snapshot, leaving: [Entry], staged: Snapshot) -> Bool {
  identical(staged.board, good.board)
    and (every item in good.set_aside { staged.set_aside.has(item) or leaving.has(item.entry) })
    and loses_no_text(good, staged.set_aside, leaving, 0)
}

spec fn loses_no_text(good: Snapshot, staying: [SetAside], leaving: [Entry], from: Int) -> Bool {
  every index in max(from, 0)..leaving.size {
    match leaving[index].action {
      :add_note(id, _, text) | :edit_note(id, text) => good.board.text_of(:note(id)) == text
        or (any item in staying { writes(item.entry, id, text) })
        or is_withdrawn(good, id, text, leaving, index)
      :unreadable(remains) => not shows_text(remains)
      else => true
    }
  }
}

spec fn writes(entry: Entry, id: Text, text: Text) -> Bool {
  entry.action is :add_note(note, _, sent) | :edit_note(note, sent) and note == id and sent == text
}

// One of the lines writes the text, and a later one deletes or rewrites that very note.
spec fn is_withdrawn(good: Snapshot, id: Text, text: Text, lines: [Entry], from: Int) -> Bool {
  any index in max(from, 0)..lines.size {
    writes(lines[index], id, text)
      and is_replaced(good, id, origin(good, lines[index]), lines, index + 1)
  }
}

spec fn is_replaced(good: Snapshot, id: Text, note: Int?, lines: [Entry], from: Int) -> Bool {
  any index in max(from, 0)..lines.size {
    lines[index].action is :delete_note(target) | :edit_note(target, _)
      and target == id
      and origin(good, lines[index]) == note
  }
}
