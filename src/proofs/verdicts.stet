// What the search, and each of its replays, keeps true as it goes.
part of verdicts

// `withheld` has just the items whose last addition was set aside, each with that action's number.
spec fn are_withheld(
  good: Snapshot,
  pending: [Entry],
  reasons: [Reason?],
  withheld: Map<Item, Int>,
) -> Bool {
  (every item, number in withheld {
    any index in 0..reasons.size {
      pending.get(index)?.number == number
        and reasons[index] is not none
        and is_last_addition(good, pending, reasons, index, item)
    }
  })
    and every index in 0..reasons.size {
      if added(good, pending, reasons, index) is some(item)
          and reasons[index] is not none
          and is_last_addition(good, pending, reasons, index, item) {
        withheld.has(item)
      }
    }
}

spec fn is_last_addition(
  good: Snapshot,
  pending: [Entry],
  reasons: [Reason?],
  index: Int,
  item: Item,
) -> Bool {
  added(good, pending, reasons, index) == item
    and every later in index + 1..reasons.size { added(good, pending, reasons, later) != item }
}

// One more verdict keeps the rules on dependents, if it goes by what's withheld or in doubt.
proof fn verdict_fits(
  good: Snapshot,
  pending: [Entry],
  reasons: [Reason?],
  withheld: Map<Item, Int>,
  next: Reason?,
) {
  require reasons.size < pending.size and are_withheld(good, pending, reasons, withheld)
  require has_all_dependents(good, pending, reasons) and has_only_dependents(good, pending, reasons)
  require match next {
    none => doubt_at(good, pending, reasons, reasons.size) is none
      and every item, _ in withheld { not names(pending[reasons.size].action, item) }
    some(:depends_on(number)) => doubt_at(good, pending, reasons, reasons.size) == number
      or any item, source in withheld {
        source == number and names(pending[reasons.size].action, item)
      }
    some(:harmful(_) | :dismissed) => true
  }

  claim has_all_dependents(good, pending, reasons + [next])
  claim has_only_dependents(good, pending, reasons + [next])

  additions_stay(good, pending, reasons, next)
}

// A verdict on one more action changes nothing that's said of the earlier ones.
proof fn additions_stay(good: Snapshot, pending: [Entry], reasons: [Reason?], next: Reason?) {
  require reasons.size < pending.size
  claim every index in 0..reasons.size {
    added(good, pending, reasons + [next], index) == added(good, pending, reasons, index)
  }

  claim every item: Item {
    text_after(good, pending, reasons + [next], reasons.size, item)
      == text_after(good, pending, reasons, reasons.size, item)
  }

  claim every count in 0..=reasons.size {
    every id: Text {
      doubt_after(good, pending, reasons + [next], count, id)
        == doubt_after(good, pending, reasons, count, id)
    }
  }
}

// If nothing has been set aside, a note is in doubt only if it was at the save, and no line has
// added its id since.
proof fn kept_lines_end_doubts(good: Snapshot, pending: [Entry], reasons: [Reason?], count: Int) {
  require 0 <= count <= reasons.size <= pending.size
  claim every id: Text {
    if (every reason in reasons { reason is none })
        and doubt_after(good, pending, reasons, count, id) is not none {
      good.in_doubt.has(id) and not has_note_line(pending, count, id)
    }
  }

  if count > 0 { kept_lines_end_doubts(good, pending, reasons, count - 1) }
}

// The verdicts set aside just what's blamed or dismissed, with its dependents, and what's left does
// no harm.
spec fn Search.bears_out(self, verdicts: Verdicts) -> Bool {
  @firm_blames_hold(verdicts.blamed, verdicts.is_firm)
    and is_rebuild(@good, @pending, verdicts.reasons)
    and dismissed_in(verdicts.reasons) == @is_dismissed
    and is_harmless(@good.board, day_of(@pending, verdicts.reasons))
    and every index in 0..@pending.size {
      harm_in(verdicts.reasons[index]) == verdicts.blamed[index]
    }
}

spec fn Verdicts.keep_all(self) -> Bool {
  every reason in @reasons { reason is none }
}

// No dismissed action is blamed.
spec fn Search.can_blame(self, blamed: [Harm?]) -> Bool {
  blamed.size == @is_dismissed.size
    and every index, harm in blamed { harm is none or not @is_dismissed[index] }
}

spec fn Search.has_nothing_to_find(self) -> Bool {
  has_no_mistake(@good, @pending) and not @is_dismissed.has(true)
}

spec fn Search.has_nothing_to_leave_out(self, blamed: [Harm?]) -> Bool {
  heeds_doubts(@good, @pending)
    and not @is_dismissed.has(true)
    and every harm in blamed { harm is none }
}

spec fn Search.firm_blames_hold(self, blamed: [Harm?], is_firm: [Bool]) -> Bool {
  blamed.size == @pending.size
    and is_firm.size == @pending.size
    and every index in 0..@pending.size {
      if is_firm[index] and blamed[index] is some(harm) {
        harms_day_as_sent(@good, @pending, @is_dismissed, blamed, index, harm)
      }
    }
}

// A firm blame doesn't rest on the verdicts that follow it.
proof fn earlier_blames_stay_firm(
  search: Search,
  blamed: [Harm?],
  is_firm: [Bool],
  changed: [Harm?],
  from: Int,
) {
  require search.firm_blames_hold(blamed, is_firm)
  require changed.size == blamed.size and from <= blamed.size
  require every index in 0..from { changed[index] == blamed[index] }
  claim every index in 0..from {
    if is_firm[index] and changed[index] is some(harm) {
      harms_day_as_sent(search.good, search.pending, search.is_dismissed, changed, index, harm)
    }
  }
}
