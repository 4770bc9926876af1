// Builds the next snapshot from the last good one, without the actions that would spoil it.
part proofs/rebuild

import ./actions { Action, Entry, Item }
import ./blame
import ./boards { Board, changed_text }
import ./snapshots { Reason, SetAside, Snapshot }

pub fn next_snapshot(good: Snapshot, pending: [Entry]) -> Snapshot {
  claim any choose_set_aside(_, _) returned reasons {
    reasons.size == pending.size
      and has_all_dependents(good.board, pending, reasons)
      and has_only_dependents(good.board, pending, reasons)
      and result.set_aside == good.set_aside + listed(pending, reasons, pending.size)
      and identical(result.board, replay(good.board, unlisted(pending, reasons, pending.size)))
  }

  reasons = choose_set_aside(good.board, pending)
  var kept = List<Entry>(), set_aside = copy good.set_aside
  for index, entry in pending {
    invariant kept == unlisted(pending, reasons, index)
    invariant set_aside == good.set_aside + listed(pending, reasons, index)

    match reasons[index] {
      some(reason) => set_aside.push(SetAside { entry, reason })
      none => kept.push(entry)
    }
  }

  through = pending.last()?.number else good.through
  Snapshot { through, board: replay(good.board, kept), set_aside }
}

fn replay(good: Board, entries: [Entry]) -> Board {
  var board = copy good
  for entry in entries { board.apply(entry.action) }
  board
}

// Returns why each action is set aside, or none for one that's kept. Leaving one out may mend what
// the later ones broke, or make them harmful, so it looks again after each.
fn choose_set_aside(good: Board, pending: [Entry]) -> List<Reason?> {
  claim result.size == pending.size
  claim has_all_dependents(good, pending, result) and has_only_dependents(good, pending, result)

  all = pending.map(entry => entry.action)
  sources = find_sources(pending)
  var reasons = List<Reason?>.filled(pending.size, none), reconsidered = Set<Int>()
  while blame.first_harmful(good, all, kept_indexes(reasons)) is some(culprit) {
    invariant has_all_dependents(good, pending, reasons)
      and has_only_dependents(good, pending, reasons)

    reconsider_after(culprit.index, edit reasons, edit reconsidered)
    reasons[culprit.index] = :harmful(culprit.harm)
    set_aside_dependents(good, pending, sources, edit reasons)
  }

  reasons
}

// A later action may have hidden this culprit's fault, and been blamed in its place, so it gets
// another try without the culprit. It gets only one, or the search could take exponential time.
fn reconsider_after(culprit: Size, edit reasons: [Reason?], edit reconsidered: Set<Int>) {
  claim every index, reason in reasons {
    if index <= culprit {
      reason == (old reasons)[index]
    } else {
      reason is not some(:depends_on(_))
    }
  }

  for index in culprit + 1..reasons.size {
    if reasons[index] is not some(:harmful(_)) or reconsidered.add(index) { reasons[index] = none }
  }
}

fn set_aside_dependents(
  good: Board,
  pending: [Entry],
  sources: [List<Size>],
  edit reasons: [Reason?],
) {
  proved require reasons.size == pending.size and are_sources(pending, sources)
  proved require has_only_dependents(good, pending, reasons)
  claim has_all_dependents(good, pending, reasons) and has_only_dependents(good, pending, reasons)

  for index in 0..pending.size {
    if reasons[index] is not none { continue }
    if sources[index].first_where(source => reasons[source] is not none) is some(source) {
      reasons[index] = :depends_on(pending[source].number)
    }
  }
}

fn kept_indexes(reasons: [Reason?]) -> List<Size> {
  var kept = List<Size>()
  for index, reason in reasons {
    if reason is none { kept.push(index) }
  }

  kept
}

// Returns the indexes of the actions that each action depends on.
fn find_sources(pending: [Entry]) -> List<List<Size>> {
  claim are_sources(pending, result)

  var sources = List<List<Size>>(), added_by = Map<Item, Size>()
  for index, entry in pending {
    invariant sources.size == index and are_last_additions(pending, index, added_by)
    invariant every later in 0..index { are_sources_of(pending, later, sources[later]) }

    sources.push(sources_of(pending, index, added_by))
    if entry.action.adds() is some(item) { added_by[item] = index }
  }

  sources
}

fn sources_of(pending: [Entry], index: Size, added_by: Map<Item, Size>) -> List<Size> {
  proved require index < pending.size and are_last_additions(pending, index, added_by)
  claim are_sources_of(pending, index, result)

  needs = pending[index].action.needs()
  prove every item: Item { needs.has(item) == names(pending[index].action, item) }
  needs.filter_map(item => added_by.get(item))
}

// The later action names a note or a group that the earlier one was the last to add.
spec fn depends(
  good: Board,
  pending: [Entry],
  reasons: [Reason?],
  later: Int,
  earlier: Int,
) -> Bool {
  0 <= earlier < later < pending.size
    and added(good, pending, reasons, earlier) is some(item)
    and names(pending[later].action, item)
    and every between in earlier + 1..later { added(good, pending, reasons, between) != item }
}

// A line that's set aside adds nothing if the rebuilt board already has its item, with its text.
spec fn added(good: Board, pending: [Entry], reasons: [Reason?], index: Int) -> Item? {
  (item, text) = try match (try pending.get(index)).action {
    :add_note(id, _, text) => some((Item.note(id), text))
    :add_group(id, _, title) => some((Item.group(id), title))
    else => none
  }

  is_set_aside = (try reasons.get(index)) is not none
  if is_set_aside and text_after(good, pending, reasons, index, item) == text { none } else { item }
}

// The item's text or title once those of the first `count` actions that are kept have been made.
spec fn text_after(
  good: Board,
  pending: [Entry],
  reasons: [Reason?],
  count: Int,
  item: Item,
) -> Text? {
  if count <= 0 or count > pending.size or count > reasons.size { return good.text_of(item) }
  before = text_after(good, pending, reasons, count - 1, item)
  if reasons[count - 1] is none {
    changed_text(pending[count - 1].action, item, before)
  } else {
    before
  }
}

spec fn names(action: Action, item: Item) -> Bool {
  match item {
    :note(id) => match action {
      :edit_note(note, _) | :move_note(note, _) | :delete_note(note) => note == id
      :vote(_, note, _) => note == id
      else => false
    }
    :group(id) => match action {
      :add_note(_, group, _) | :move_note(_, group) | :add_group(_, group, _) => group == id
      :rename_group(group, _) | :remove_group(group) => group == id
      :nest_group(group, parent) => group == id or parent == id
      else => false
    }
  }
}

// No action is kept if one that it depends on is set aside.
spec fn has_all_dependents(good: Board, pending: [Entry], reasons: [Reason?]) -> Bool {
  every later in 0..reasons.size {
    every earlier in 0..later {
      if depends(good, pending, reasons, later, earlier) and reasons[earlier] is not none {
        reasons[later] is not none
      }
    }
  }
}

// An action that's listed as a dependent does depend on the one that it names, which is set aside.
spec fn has_only_dependents(good: Board, pending: [Entry], reasons: [Reason?]) -> Bool {
  every later in 0..reasons.size {
    if reasons[later] is some(:depends_on(number)) {
      any earlier in 0..later {
        depends(good, pending, reasons, later, earlier)
          and pending[earlier].number == number
          and reasons[earlier] is not none
      }
    }
  }
}

// Those of the first `count` actions that have no reason to be set aside, in order.
spec fn unlisted(pending: [Entry], reasons: [Reason?], count: Int) -> [Entry] {
  if count <= 0 or count > pending.size or count > reasons.size { return [] }
  earlier = unlisted(pending, reasons, count - 1)
  if reasons[count - 1] is none { earlier + [pending[count - 1]] } else { earlier }
}

// Those that do have one, in order.
spec fn listed(pending: [Entry], reasons: [Reason?], count: Int) -> [SetAside] {
  if count <= 0 or count > pending.size or count > reasons.size { return [] }
  earlier = listed(pending, reasons, count - 1)
  reason = reasons[count - 1] else return earlier
  earlier + [SetAside { entry: pending[count - 1], reason }]
}
