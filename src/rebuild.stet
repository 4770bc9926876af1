// Builds the next snapshot from the last good one, without the actions that would spoil it.

part proofs/rebuild

import ./actions { Action, Entry, Item }
import ./blame { Attempt, Harm }
import ./boards { Board, changed_text }
import ./snapshots { Reason, SetAside, Snapshot }

pub fn next_snapshot(good: Snapshot, pending: [Entry]) -> Snapshot {
  claim any choose_set_aside(_, _) returned reasons {
    reasons.size == pending.size
      and has_all_dependents(good.board, pending, reasons)
      and has_only_dependents(good.board, pending, reasons)
      and result.set_aside == good.set_aside + listed(pending, reasons, pending.size)
      and identical(result.board, replay(good.board, unlisted(pending, reasons, pending.size)))
  }

  reasons = choose_set_aside(good.board, pending)
  var kept = List<Entry>(), set_aside = copy good.set_aside
  for index, entry in pending {
    invariant kept == unlisted(pending, reasons, index)
    invariant set_aside == good.set_aside + listed(pending, reasons, index)

    match reasons[index] {
      some(reason) => set_aside.push(SetAside { entry, reason })
      none => kept.push(entry)
    }
  }

  through = pending.last()?.number else good.through
  Snapshot { through, board: replay(good.board, kept), set_aside }
}

fn replay(good: Board, entries: [Entry]) -> Board {
  var board = copy good
  for entry in entries { board.apply(entry.action) }
  board
}

// Verdicts that leave no harmful action in the day.
data Verdicts {
  blamed: List<Harm?>,
  reasons: List<Reason?>,
  // An action's blame is firm if no later action was blamed at the time, and no earlier one's
  // verdict has changed since. Any other may rest on a verdict that was wrong.
  is_firm: List<Bool>,
}

// Returns why each action is set aside, or none for one that's kept.
fn choose_set_aside(good: Board, pending: [Entry]) -> List<Reason?> {
  claim result.size == pending.size
  claim has_all_dependents(good, pending, result) and has_only_dependents(good, pending, result)

  all = pending.map(entry => entry.action)
  var verdicts = search(good, pending, all), cleared = Set<Size>()

  // Putting one action back may clear another, so it goes round until none is.
  loop {
    count = cleared.size
    for index in 0..pending.size {
      if verdicts.blamed[index] is none or verdicts.is_firm[index] { continue }
      verdicts = put_back(index, verdicts, cleared, good, pending, all) else continue
      cleared.add(index)
    }

    if cleared.size == count { return verdicts.reasons }
  }
}

// Leaving one action out may mend what the later ones broke, or make them harmful, so this looks
// again after each.
fn search(good: Board, pending: [Entry], all: [Action]) -> Verdicts {
  var blamed = List<Harm?>.filled(pending.size, none), retries = List.filled(pending.size, Retry {})
  var is_firm = List.filled(pending.size, false)
  loop {
    (reasons, attempt) = replay_without(blamed, good, pending)
    culprit = attempt.first_harmful(good, all) else return Verdicts { blamed, reasons, is_firm }
    is_firm[culprit.index..].fill(false)
    is_firm[culprit.index] = blamed[culprit.index..].all(harm => harm is none)
    reconsider_after(culprit.index, attempt.resent.has(culprit.index), edit blamed, edit retries)
    blamed[culprit.index] = culprit.harm
  }
}

// Returns the verdicts with a blamed action put back, or none if that would spoil the day. Its
// dependents come back with it, and may be blamed in their turn. One that was `cleared` before may
// not, so that no action is put back twice.
fn put_back(
  index: Size,
  verdicts: Verdicts,
  cleared: Set<Size>,
  good: Board,
  pending: [Entry],
  all: [Action],
) -> Verdicts? {
  var blamed = copy verdicts.blamed, is_firm = copy verdicts.is_firm
  blamed[index] = none
  is_firm[index..].fill(false)
  loop {
    (reasons, attempt) = replay_without(blamed, good, pending)
    culprit = attempt.first_harmful(good, all) else return Verdicts { blamed, reasons, is_firm }
    came_back = culprit.index > index and verdicts.reasons[culprit.index] is some(:depends_on(_))
    if not came_back or cleared.has(culprit.index) { return none }
    blamed[culprit.index] = culprit.harm
  }
}

// An action may have hidden an earlier culprit's fault, and been blamed in its place, so it gets
// another try without that culprit. Without limits on this, the search could take exponential time.
data Retry { is_used: Bool = false, fresh_starts: Int = 0 }

const max_fresh_starts = 8

// Each action gets one retry. But one that follows a resent line is to be judged as if that line
// had never been sent, so it starts afresh, with its retry unused.
fn reconsider_after(culprit: Size, is_resent: Bool, edit blamed: [Harm?], edit retries: [Retry]) {
  for index in culprit + 1..blamed.size {
    edit retry = retries[index]
    if blamed[index] is none and not retry.is_used { continue }
    if is_resent and retry.fresh_starts < max_fresh_starts {
      retry = Retry { fresh_starts: retry.fresh_starts + 1 }
      blamed[index] = none
    } else if not retry.is_used {
      retry.is_used = true
      blamed[index] = none
    }
  }
}

// Replays all but the blamed actions and their dependents, and returns why each is set aside.
fn replay_without(blamed: [Harm?], good: Board, pending: [Entry]) -> (List<Reason?>, Attempt) {
  proved require blamed.size == pending.size
  claim result.0.size == pending.size
  claim has_all_dependents(good, pending, result.0) and has_only_dependents(good, pending, result.0)

  var reasons = List<Reason?>(), attempt = Attempt.new(good)

  // The notes and groups whose last addition was set aside, with that action's index.
  var withheld = Map<Item, Size>()
  for index, entry in pending {
    invariant reasons.size == index and are_withheld(good, pending, reasons, withheld)
    invariant has_all_dependents(good, pending, reasons)
      and has_only_dependents(good, pending, reasons)
    invariant every item: Item {
      attempt.board.text_of(item) == text_after(good, pending, reasons, index, item)
    }

    reason: Reason? = match blamed[index] {
      some(harm) => :harmful(harm)
      none => withheld_source(entry.action, withheld)
        .map(source => Reason.depends_on(pending[source].number))
    }

    proof verdict_fits(good, pending, reasons, withheld, reason)
    proof additions_stay(good, pending, reasons, reason)
    if reason is none {
      attempt.apply(entry.action, index)
      if not withheld.is_empty() and entry.action.adds() is some(item) {
        withheld.swap_remove(item)
      }
    } else if entry.action.adds() is some(item) and not attempt.board.already_has(entry.action) {
      withheld[item] = index
    }

    reasons.push(reason)
  }

  (reasons, attempt)
}

// Returns the index of an action that's set aside, and that this one depends on.
fn withheld_source(action: Action, withheld: Map<Item, Size>) -> Size? {
  claim match result {
    some(source) => any item, index in withheld { index == source and names(action, item) }
    none => every item, _ in withheld { not names(action, item) }
  }

  if withheld.is_empty() { return none }
  for item in action.needs() {
    if withheld.get(item) is some(source) { return source }
  }

  none
}

// The later action names a note or a group that the earlier one was the last to add.
spec fn depends(
  good: Board,
  pending: [Entry],
  reasons: [Reason?],
  later: Int,
  earlier: Int,
) -> Bool {
  0 <= earlier < later < pending.size
    and added(good, pending, reasons, earlier) is some(item)
    and names(pending[later].action, item)
    and every between in earlier + 1..later { added(good, pending, reasons, between) != item }
}

// A line that's set aside adds nothing if the rebuilt board already has its item, with its text.
spec fn added(good: Board, pending: [Entry], reasons: [Reason?], index: Int) -> Item? {
  (item, text) = try match (try pending.get(index)).action {
    :add_note(id, _, text) => some((Item.note(id), text))
    :add_group(id, _, title) => some((Item.group(id), title))
    else => none
  }

  is_set_aside = (try reasons.get(index)) is not none
  if is_set_aside and text_after(good, pending, reasons, index, item) == text { none } else { item }
}

// The item's text or title once those of the first `count` actions that are kept have been made.
spec fn text_after(
  good: Board,
  pending: [Entry],
  reasons: [Reason?],
  count: Int,
  item: Item,
) -> Text? {
  if count <= 0 or count > pending.size or count > reasons.size { return good.text_of(item) }
  before = text_after(good, pending, reasons, count - 1, item)
  if reasons[count - 1] is none {
    changed_text(pending[count - 1].action, item, before)
  } else {
    before
  }
}

spec fn names(action: Action, item: Item) -> Bool {
  match item {
    :note(id) => match action {
      :edit_note(note, _) | :move_note(note, _) | :delete_note(note) => note == id
      :vote(_, note, _) => note == id
      else => false
    }
    :group(id) => match action {
      :add_note(_, group, _) | :move_note(_, group) | :add_group(_, group, _) => group == id
      :rename_group(group, _) | :remove_group(group) => group == id
      :nest_group(group, parent) => group == id or parent == id
      else => false
    }
  }
}

// No action is kept if one that it depends on is set aside.
spec fn has_all_dependents(good: Board, pending: [Entry], reasons: [Reason?]) -> Bool {
  every later in 0..reasons.size {
    every earlier in 0..later {
      if depends(good, pending, reasons, later, earlier) and reasons[earlier] is not none {
        reasons[later] is not none
      }
    }
  }
}

// An action that's listed as a dependent does depend on the one that it names, which is set aside.
spec fn has_only_dependents(good: Board, pending: [Entry], reasons: [Reason?]) -> Bool {
  every later in 0..reasons.size {
    if reasons[later] is some(:depends_on(number)) {
      any earlier in 0..later {
        depends(good, pending, reasons, later, earlier)
          and pending[earlier].number == number
          and reasons[earlier] is not none
      }
    }
  }
}

// Those of the first `count` actions that have no reason to be set aside, in order.
spec fn unlisted(pending: [Entry], reasons: [Reason?], count: Int) -> [Entry] {
  if count <= 0 or count > pending.size or count > reasons.size { return [] }
  earlier = unlisted(pending, reasons, count - 1)
  if reasons[count - 1] is none { earlier + [pending[count - 1]] } else { earlier }
}

// Those that do have one, in order.
spec fn listed(pending: [Entry], reasons: [Reason?], count: Int) -> [SetAside] {
  if count <= 0 or count > pending.size or count > reasons.size { return [] }
  earlier = listed(pending, reasons, count - 1)
  reason = reasons[count - 1] else return earlier
  earlier + [SetAside { entry: pending[count - 1], reason }]
}
