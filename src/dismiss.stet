// Takes a listed action off the list, with its dependents, and makes none of them.
import ./actions { Dismissal, Entry }
import ./audit
import ./restore { Refusal }
import ./snapshots { SetAside, Snapshot }

// Returns what the line `dismiss NUMBER` asks of this list.
pub fn request_for(good: Snapshot, number: Int) -> Dismissal {
  // Whatever the action is, it's one of those that go.
  claim result.number == number
  claim if any item in good.set_aside { item.entry.number == number } {
    any item in good.set_aside { item.entry.number == number and goes(item, result) }
  }

  named = good.set_aside.first_where(item => item.entry.number == number)
  Dismissal {
    number,
    dependents: restore.dependents(good, number),
    is_of_damage: named?.entry.action is some(:unreadable(_)),
  }
}

pub fn refusal(good: Snapshot, request: Dismissal) -> Refusal? {
  claim (result is none) == is_allowed(good, request)

  (lines, staying) = divide(good.set_aside, request)
  if lines.is_empty() { return :not_listed(request.number) }
  :loses_text(try audit.first_lost_text(good, staying, lines))
}

// `lines` has the actions that went, in order, as they were listed.
pub data Dismissed { next: Snapshot, lines: List<Entry> }

// The request mustn't be one that's refused. `number` is the dismissal's own.
pub fn carry_out(good: Snapshot, request: Dismissal, number: Int) -> Dismissed {
  // Rules 12 and 7. The board and its doubts stay as they are.
  claim identical(result.next.board, good.board) and identical(result.next.in_doubt, good.in_doubt)
  claim result.next.through == number

  // Rule 10. The other lines keep their order and their reasons.
  claim result.lines == going(good.set_aside, request)
    and result.next.set_aside == not_going(good.set_aside, request)

  // Rule 3. A dismissal that's allowed loses no note's text.
  claim if is_allowed(good, request) { audit.survives_dismissal(good, result.lines, result.next) }

  (lines, staying) = divide(good.set_aside, request)
  var next = Snapshot { ..good, through: number, set_aside: staying }
  for line in lines { next.links.swap_remove(line.number) }
  Dismissed { next, lines }
}

// Returns the lines that go, and those that stay.
fn divide(listed: [SetAside], request: Dismissal) -> (List<Entry>, List<SetAside>) {
  claim result.0 == going(listed, request) and result.1 == not_going(listed, request)

  numbers = Set.of(request.dependents + [request.number])
  var lines = List<Entry>(), staying = List<SetAside>()
  for item in listed {
    // In a rebuild, a damaged line may have the number of an action that was on it.
    is_damage = item.entry.action is :unreadable(_)
    if numbers.has(item.entry.number) and is_damage == request.is_of_damage {
      lines.push(item.entry)
    } else {
      staying.push(item)
    }
  }

  (lines, staying)
}

spec fn goes(item: SetAside, request: Dismissal) -> Bool {
  (item.entry.number == request.number or request.dependents.has(item.entry.number))
    and (item.entry.action is :unreadable(_)) == request.is_of_damage
}

spec fn going(listed: [SetAside], request: Dismissal) -> [Entry] {
  listed.filter(item => goes(item, request)).map(item => item.entry)
}

spec fn not_going(listed: [SetAside], request: Dismissal) -> [SetAside] {
  listed.filter(item => not goes(item, request))
}

pub spec fn is_allowed(good: Snapshot, request: Dismissal) -> Bool {
  lines = going(good.set_aside, request)
  not lines.is_empty() and audit.loses_no_text(good, not_going(good.set_aside, request), lines, 0)
}
