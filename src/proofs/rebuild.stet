// What a replay without the blamed actions keeps true as it goes.
part of rebuild

// `withheld` has just the items whose last addition was set aside, each with that action's index.
spec fn are_withheld(
  good: Board,
  pending: [Entry],
  reasons: [Reason?],
  withheld: Map<Item, Size>,
) -> Bool {
  (every item, index in withheld {
    index < reasons.size
      and reasons[index] is not none
      and is_last_addition(good, pending, reasons, index, item)
  })
    and every index in 0..reasons.size {
      if added(good, pending, reasons, index) is some(item)
          and reasons[index] is not none
          and is_last_addition(good, pending, reasons, index, item) {
        withheld.get(item) == index
      }
    }
}

spec fn is_last_addition(
  good: Board,
  pending: [Entry],
  reasons: [Reason?],
  index: Int,
  item: Item,
) -> Bool {
  added(good, pending, reasons, index) == item
    and every later in index + 1..reasons.size { added(good, pending, reasons, later) != item }
}

// One more verdict keeps the rules on dependents, if it goes by what's withheld.
proof fn verdict_fits(
  good: Board,
  pending: [Entry],
  reasons: [Reason?],
  withheld: Map<Item, Size>,
  next: Reason?,
) {
  require reasons.size < pending.size and are_withheld(good, pending, reasons, withheld)
  require has_all_dependents(good, pending, reasons) and has_only_dependents(good, pending, reasons)
  require match next {
    none => every item, _ in withheld { not names(pending[reasons.size].action, item) }
    some(:depends_on(number)) => any item, index in withheld {
      pending[index].number == number and names(pending[reasons.size].action, item)
    }
    some(:harmful(_)) => true
  }

  claim has_all_dependents(good, pending, reasons + [next])
  claim has_only_dependents(good, pending, reasons + [next])

  additions_stay(good, pending, reasons, next)
}

// A verdict on one more action changes nothing that's said of the earlier ones.
proof fn additions_stay(good: Board, pending: [Entry], reasons: [Reason?], next: Reason?) {
  require reasons.size < pending.size
  claim every index in 0..reasons.size {
    added(good, pending, reasons + [next], index) == added(good, pending, reasons, index)
  }

  claim every item: Item {
    text_after(good, pending, reasons + [next], reasons.size, item)
      == text_after(good, pending, reasons, reasons.size, item)
  }
}

spec fn Verdicts.hold_for(self, good: Board, pending: [Entry]) -> Bool {
  firm_blames_hold(good, pending, @blamed, @is_firm)
    and is_rebuild(good, pending, @reasons)
    and is_harmless(good, day_of(pending, @reasons))
    and every index in 0..pending.size { harm_in(@reasons[index]) == @blamed[index] }
}

spec fn Verdicts.keep_all(self) -> Bool {
  every reason in @reasons { reason is none }
}

spec fn firm_blames_hold(good: Board, pending: [Entry], blamed: [Harm?], is_firm: [Bool]) -> Bool {
  blamed.size == pending.size and is_firm.size == pending.size and every index in 0..pending.size {
    if is_firm[index] and blamed[index] is some(harm) {
      harms_day_as_sent(good, pending, blamed, index, harm)
    }
  }
}

// A firm blame doesn't rest on the verdicts that follow it.
proof fn earlier_blames_stay_firm(
  good: Board,
  pending: [Entry],
  blamed: [Harm?],
  is_firm: [Bool],
  changed: [Harm?],
  from: Int,
) {
  require firm_blames_hold(good, pending, blamed, is_firm)
  require changed.size == blamed.size and from <= blamed.size
  require every index in 0..from { changed[index] == blamed[index] }
  claim every index in 0..from {
    if is_firm[index] and changed[index] is some(harm) {
      harms_day_as_sent(good, pending, changed, index, harm)
    }
  }
}
