// Brings a listed action back, with its dependents.
part proofs/restore

import ./actions { Action, Entry, Item, Restore }
import ./audit
import ./blame
import ./boards { Board }
import ./corrections { corrected, redirected, without_ids }
import ./faults { is_sound }
import ./harm { board_after }
import ./links { Link }
import ./list_changes { Refusal }
import ./older_lists
import ./rebuild
import ./snapshots { Fate, Outcome, Save, SetAside, Snapshot }

pub fn refusal(good: Snapshot, request: Restore) -> Refusal? {
  // `as` can aim a rewrite at any note on the board that isn't in doubt, and at no other.
  claim if good.set_aside.first_where(item => item.entry.number == request.number) is some(item)
      and item.entry.action is :edit_note(_, _)
      and request.id is some(id) {
    (result is none)
      == (good.board.notes.has(id) and not good.in_doubt.has(id) and request.place is none)
  }

  at = position_of(request.number, good.set_aside) else return :not_listed(request.number)
  action =
    corrected(good.set_aside[at].entry.action, request) else return :unsuitable(request.number)
  id = try request.id
  match action {
    :add_note(_, _, _) if good.board.notes.has(id) => :id_taken(id)
    :add_group(_, _, _) if good.board.groups.has(id) => :id_taken(id)
    :edit_note(_, _) if not good.board.notes.has(id) or good.in_doubt.has(id) =>
      :unsuitable(request.number)
    else => none
  }
}

fn position_of(number: Int, listed: [SetAside]) -> Size? {
  listed.find_where(item => item.entry.number == number)
}

// The request mustn't be one that's refused. `number` is the restore's own. The outcomes are for
// the action and each dependent, with their corrected lines.
pub fn carry_out(good: Snapshot, request: Restore, number: Int, dismissed: Set<Int>) -> Save {
  proved require is_sound(good.board)
  claim is_sound(result.next.board) and result.next.through == number

  // Rule 10. It takes up listed lines, once each, and makes just those that it calls restored.
  claim are_from_list(result.outcomes, good.set_aside)
  claim identical(
    result.next.board,
    board_after(good.board, made(result.outcomes), result.outcomes.size),
  )
  claim is_list_after(good.set_aside, result.outcomes, result.next.set_aside)

  // Rule 13. A dismissed delete or rewrite that it takes up is set aside again.
  claim every outcome in result.outcomes {
    if outcome.entry.is_dismissed_edit(dismissed) { outcome.fate is :set_aside(_) }
  }

  // Rule 7. A note in doubt keeps its text and its doubt, unless a line that's taken up adds its
  // id.
  claim every id: Text {
    if good.in_doubt.has(id)
        and good.board.notes.has(id)
        and every outcome in result.outcomes { outcome.entry.action.adds() != Item.note(id) } {
      result.next.board.text_of(:note(id)) == good.board.text_of(:note(id))
        and result.next.in_doubt.has(id)
    }
  }

  known = older_lists.as_first_seen(good.links, request.last_unlinked)
  proposed = propose(good.set_aside, known, request)
  tried = proposed.filter(outcome => outcome.fate is :restored).map(outcome => outcome.entry)
  today = Snapshot { board: good.board, in_doubt: good.in_doubt }
  judged = rebuild.next_snapshot(today, tried, dismissed)
  outcomes = with_verdicts(proposed, judged.set_aside)
  prove every index, outcome in proposed {
    (outcomes[index].fate is :restored)
      == (outcome.fate is :restored and not audit.is_listed(outcome.entry, judged))
  }

  proof untried_lines_change_nothing(good.board, proposed, judged, made(outcomes))
  set_aside = still_listed(good.set_aside, outcomes)
  var next = Snapshot { ..judged, through: number, set_aside, links: known }
  relink(edit next.links, outcomes, judged.links)
  links.follow_moves(edit next.links, next.set_aside, tried)
  Save { next, outcomes }
}

// Returns the numbers of the dependents that a restore of the action would take up.
pub fn dependents(good: Snapshot, number: Int) -> List<Int> {
  request = Restore { number }
  if refusal(good, request) is not none { return [] }
  propose(good.set_aside, good.links, request)[1..].map(outcome => outcome.entry.number)
}

// Returns the action and its dependents. Those that it calls restored have yet to be judged.
fn propose(listed: [SetAside], known: Map<Int, Link>, request: Restore) -> List<Outcome> {
  claim are_from_list(result, listed)

  at = position_of(request.number, listed) else panic("the action is listed")
  named = listed[at].entry
  action = corrected(named.action, request) else panic("the request suits the action")
  var positions = Map<Int, Size>()
  for position, item in listed { positions[item.entry.number] = position }

  older = older_lists.Guesser.new(listed, positions, at)
  var proposed: List<Outcome> = [Outcome { entry: Entry { ..named, action }, fate: :restored }]
  var taken = Set.of([named.number])
  for position in at + 1..listed.size {
    invariant are_from_list(proposed, listed)
      and every outcome in proposed { taken.has(outcome.entry.number) }

    item = listed[position]
    number = item.entry.number
    link = known.get(number) else older.link_at(position, taken) else continue
    if not link.sources().any(source => taken.has(source)) or not taken.add(number) { continue }

    line = match request.id {
      some(id) => redirected(item.entry.action, link, named.number, id)
      none => item.entry.action
    }

    proposed.push(Outcome {
      entry: Entry { number, action: line },
      fate: first_fate(line, link, positions, taken),
    })
  }

  proposed
}

// `listed` has each line in the list, and `taken` has those that this restore takes up.
fn first_fate(line: Action, link: Link, listed: Map<Int, Size>, taken: Set<Int>) -> Fate {
  for source in link.sources() {
    if listed.has(source) and not taken.has(source) { return :set_aside(:depends_on(source)) }
  }

  if line.moves() is none { return :restored }
  is_from_list = link.subject is some(source) and listed.has(source)
  if link.overtaken_by is not none and not is_from_list { :outdated } else { :restored }
}

fn with_verdicts(proposed: [Outcome], rejected: [SetAside]) -> List<Outcome> {
  reasons = Map.of(rejected, item => (item.entry.number, item.reason))
  proposed.map(outcome => match reasons.get(outcome.entry.number) {
    some(reason) => Outcome { ..outcome, fate: :set_aside(reason) }
    none => outcome
  })
}

fn still_listed(listed: [SetAside], outcomes: [Outcome]) -> List<SetAside> {
  claim if are_from_list(outcomes, listed) { is_list_after(listed, outcomes, result) }

  by_number = Map.of(outcomes, outcome => (outcome.entry.number, outcome))
  listed.filter_map(item => {
    outcome = by_number.get(item.entry.number) else return item
    :set_aside(reason) = outcome.fate else return none
    SetAside { entry: outcome.entry, reason }
  })
}

// A dependent that was judged gets the sources that were found then. The named action keeps its
// own, since it's judged before any line that it could depend on.
fn relink(edit all: Map<Int, Link>, outcomes: [Outcome], judged: Map<Int, Link>) {
  for index, outcome in outcomes {
    number = outcome.entry.number
    if outcome.fate is :set_aside(reason) and reason.has_link() {
      edit link = all.get_or_insert(number, Link {})
      if index > 0 and judged.get(number) is some(found) {
        link = Link { ..found, overtaken_by: link.overtaken_by }
      }
    } else {
      all.swap_remove(number)
    }
  }
}

// Each outcome is a listed line's, with at most its ids changed, and no line has two. Only a move
// or a nest is outdated, and nothing is dismissed.
spec fn are_from_list(outcomes: [Outcome], listed: [SetAside]) -> Bool {
  every index, outcome in outcomes {
    (any item in listed {
      item.entry.number == outcome.entry.number
        and without_ids(item.entry.action) == without_ids(outcome.entry.action)
    })
      and (every earlier in 0..index { outcomes[earlier].entry.number != outcome.entry.number })
      and outcome.fate is not :dismissed
      and if outcome.fate is :outdated {
        outcome.entry.action is :move_note(_, _) | :nest_group(_, _)
      }
  }
}

spec fn made(outcomes: [Outcome]) -> [Action?] {
  outcomes.map(outcome => if outcome.fate is :restored { some(outcome.entry.action) } else { none })
}

// The list has just the lines that have no outcome, as they were, and those that are set aside
// again.
spec fn is_list_after(before: [SetAside], outcomes: [Outcome], after: [SetAside]) -> Bool {
  (every item in before { after.has(item) or has_outcome(item, outcomes) })
    and (every outcome in outcomes {
      if outcome.fate is :set_aside(reason) { after.has(SetAside { entry: outcome.entry, reason }) }
    })
    and every item in after {
      outcomes.has(item.outcome()) or (before.has(item) and not has_outcome(item, outcomes))
    }
}

spec fn has_outcome(item: SetAside, outcomes: [Outcome]) -> Bool {
  any outcome in outcomes { outcome.entry.number == item.entry.number }
}
