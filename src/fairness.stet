// What it means for a day's verdicts to be fair. Only claims use this, so none of it has to be
// fast. `reasons` says why each pending action is set aside, or has none for one that's kept.
import ./actions { Action, Entry, Item }
import ./blame { Harm }
import ./boards { changed_text }
import ./harm { board_after, does_harm, is_harmless }
import ./snapshots { Reason, Snapshot }

// Rule 4. What's kept does no harm, and what's set aside is harmful, depends on something that is,
// or was dismissed.
pub spec fn are_fair(good: Snapshot, pending: [Entry], reasons: [Reason?]) -> Bool {
  is_rebuild(good, pending, reasons)
    and is_harmless(good.board, day_of(pending, reasons))
    and every index in 0..pending.size {
      blamed = reasons.map(reason => harm_in(reason))
      is_rightly_blamed(good, pending, dismissed_in(reasons), blamed, index)
    }
}

pub spec fn is_rightly_blamed(
  good: Snapshot,
  pending: [Entry],
  is_dismissed: [Bool],
  blamed: [Harm?],
  index: Int,
) -> Bool {
  if blamed.get(index) is some(some(harm)) {
    harms_day_as_sent(good, pending, is_dismissed, blamed, index, harm)
      or spoils_if_put_back(good, pending, is_dismissed, blamed, index)
  }
}

// The action does this harm in the day as it was sent, less what's blamed before it and what's
// dismissed.
pub spec fn harms_day_as_sent(
  good: Snapshot,
  pending: [Entry],
  is_dismissed: [Bool],
  blamed: [Harm?],
  index: Int,
  harm: Harm,
) -> Bool {
  any trial: List<Reason?> {
    is_rebuild(good, pending, trial)
      and dismissed_in(trial) == is_dismissed
      and blames_just_before(blamed, index, trial)
      and does_harm(good.board, day_of(pending, trial), index, harm)
  }
}

spec fn blames_just_before(blamed: [Harm?], index: Int, trial: [Reason?]) -> Bool {
  trial.size == blamed.size and every at in 0..trial.size {
    harm_in(trial[at]) == if at < index { blamed[at] } else { none }
  }
}

// The day isn't harmless if the action and its dependents are put back, and the rest stay out.
pub spec fn spoils_if_put_back(
  good: Snapshot,
  pending: [Entry],
  is_dismissed: [Bool],
  blamed: [Harm?],
  index: Int,
) -> Bool {
  any trial: List<Reason?> {
    is_rebuild(good, pending, trial)
      and dismissed_in(trial) == is_dismissed
      and trial.size == blamed.size
      and (every at in 0..trial.size {
        harm_in(trial[at]) == if at == index { none } else { blamed[at] }
      })
      and not is_harmless(good.board, day_of(pending, trial))
  }
}

// Besides the actions that are called harmful or dismissed, the reasons set aside just their
// dependents.
pub spec fn is_rebuild(good: Snapshot, pending: [Entry], reasons: [Reason?]) -> Bool {
  reasons.size == pending.size
    and has_all_dependents(good, pending, reasons)
    and has_only_dependents(good, pending, reasons)
}

pub spec fn harm_in(reason: Reason?) -> Harm? {
  if reason is some(:harmful(harm)) { harm } else { none }
}

pub spec fn dismissed_in(reasons: [Reason?]) -> [Bool] {
  reasons.map(reason => reason is some(:dismissed))
}

pub spec fn whole_day(pending: [Entry]) -> [Action?] { pending.map(entry => some(entry.action)) }

// The actions in their order, with none in place of each that has a reason to be set aside.
pub spec fn day_of(pending: [Entry], reasons: [Reason?]) -> [Action?] {
  range_list(0, min(pending.size, reasons.size))
    .map(index => if reasons[index] is none { some(pending[index].action) } else { none })
}

// The later action names a note or a group that the earlier one was the last to add.
spec fn depends(
  good: Snapshot,
  pending: [Entry],
  reasons: [Reason?],
  later: Int,
  earlier: Int,
) -> Bool {
  0 <= earlier < later < pending.size
    and added(good, pending, reasons, earlier) is some(item)
    and names(pending[later].action, item)
    and every between in earlier + 1..later { added(good, pending, reasons, between) != item }
}

// A delete or a rewrite also depends on the line that put its note in doubt, in any earlier save.
pub spec fn doubt_at(good: Snapshot, pending: [Entry], reasons: [Reason?], index: Int) -> Int? {
  :delete_note(id) | :edit_note(id, _) = (try pending.get(index)).action else return none
  doubt_after(good, pending, reasons, index, id)
}

// The number of the last line to add the note's id before `count`, if that line was set aside.
pub spec fn doubt_after(
  good: Snapshot,
  pending: [Entry],
  reasons: [Reason?],
  count: Int,
  id: Text,
) -> Int? {
  if count <= 0 or count > pending.size or count > reasons.size { return good.in_doubt.get(id) }
  if added(good, pending, reasons, count - 1) != Item.note(id) {
    return doubt_after(good, pending, reasons, count - 1, id)
  }

  if reasons[count - 1] is none { none } else { pending[count - 1].number }
}

// A line that's set aside adds nothing if the rebuilt board already has its item, with its text.
pub spec fn added(good: Snapshot, pending: [Entry], reasons: [Reason?], index: Int) -> Item? {
  (item, text) = try match (try pending.get(index)).action {
    :add_note(id, _, text) => some((Item.note(id), text))
    :add_group(id, _, title) => some((Item.group(id), title))
    else => none
  }

  is_set_aside = (try reasons.get(index)) is not none
  if is_set_aside and text_after(good, pending, reasons, index, item) == text { none } else { item }
}

// The item's text or title once those of the first `count` actions that are kept have been made.
pub spec fn text_after(
  good: Snapshot,
  pending: [Entry],
  reasons: [Reason?],
  count: Int,
  item: Item,
) -> Text? {
  if count <= 0 or count > pending.size or count > reasons.size { return good.board.text_of(item) }
  before = text_after(good, pending, reasons, count - 1, item)
  if reasons[count - 1] is none {
    changed_text(pending[count - 1].action, item, before)
  } else {
    before
  }
}

pub spec fn names(action: Action, item: Item) -> Bool {
  match item {
    :note(id) => match action {
      :edit_note(note, _) | :move_note(note, _) | :delete_note(note) => note == id
      :vote(_, note, _) => note == id
      else => false
    }
    :group(id) => match action {
      :add_note(_, group, _) | :move_note(_, group) | :add_group(_, group, _) => group == id
      :rename_group(group, _) | :remove_group(group) => group == id
      :nest_group(group, parent) => group == id or parent == id
      else => false
    }
  }
}

// No action is kept if one that it depends on is set aside.
pub spec fn has_all_dependents(good: Snapshot, pending: [Entry], reasons: [Reason?]) -> Bool {
  every later in 0..reasons.size {
    (doubt_at(good, pending, reasons, later) is none or reasons[later] is not none)
      and every earlier in 0..later {
        if depends(good, pending, reasons, later, earlier) and reasons[earlier] is not none {
          reasons[later] is not none
        }
      }
  }
}

// An action that's listed as a dependent does depend on the one that it names, which is set aside.
pub spec fn has_only_dependents(good: Snapshot, pending: [Entry], reasons: [Reason?]) -> Bool {
  every later in 0..reasons.size {
    if reasons[later] is some(:depends_on(number)) {
      doubt_at(good, pending, reasons, later) == number or any earlier in 0..later {
        depends(good, pending, reasons, later, earlier)
          and pending[earlier].number == number
          and reasons[earlier] is not none
      }
    }
  }
}

// The day is harmless as it was sent, and takes no text from a note in doubt.
pub spec fn has_no_mistake(good: Snapshot, pending: [Entry]) -> Bool {
  is_harmless(good.board, whole_day(pending)) and heeds_doubts(good, pending)
}

pub spec fn has_none_dismissed(pending: [Entry], dismissed: Set<Int>) -> Bool {
  every entry in pending { not entry.is_dismissed_edit(dismissed) }
}

// Rule 13. No dismissed delete or rewrite is kept, and nothing else is set aside as one.
pub spec fn heed_dismissals(pending: [Entry], dismissed: Set<Int>, reasons: [Reason?]) -> Bool {
  reasons.size == pending.size and every index, entry in pending {
    if entry.action is :delete_note(_) | :edit_note(_, _) and dismissed.has(entry.number) {
      reasons[index] is not none
    } else {
      reasons[index] is not some(:dismissed)
    }
  }
}

// Each note in doubt is resent before it's deleted or rewritten.
pub spec fn heeds_doubts(good: Snapshot, pending: [Entry]) -> Bool {
  every later, entry in pending {
    if entry.action is :delete_note(id) | :edit_note(id, _) and good.in_doubt.has(id) {
      has_note_line(pending, later, id)
    }
  }
}

pub spec fn has_note_line(pending: [Entry], count: Int, id: Text) -> Bool {
  any index in 0..count {
    pending.get(index)?.action is some(:add_note(other, _, _)) and other == id
  }
}
