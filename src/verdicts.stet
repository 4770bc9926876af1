// Decides which of a day's actions are set aside, and why. fairness.stet has the rules.
part proofs/verdicts

import ./actions { Action, Entry, Item }
import ./blame { Attempt, Harm }
import ./dependence { Dependence }
import ./fairness {
  added, are_fair, day_of, dismissed_in, doubt_after, doubt_at, harm_in, harms_day_as_sent,
  has_all_dependents, has_no_mistake, has_none_dismissed, has_note_line, has_only_dependents,
  heed_dismissals, heeds_doubts, is_rebuild, is_rightly_blamed, names, spoils_if_put_back,
  text_after, whole_day,
}
import ./faults { is_sound }
import ./harm { is_harmless }
import ./snapshots { Reason, Snapshot }

// Returns why each action is set aside, or none for one that's kept. `dismissed` has the numbers of
// the actions that the journal says were dismissed.
pub fn decide(good: Snapshot, pending: [Entry], dismissed: Set<Int>) -> List<Reason?> {
  proved require is_sound(good.board)
  claim are_fair(good, pending, result) and heed_dismissals(pending, dismissed, result)
  claim if has_no_mistake(good, pending) and has_none_dismissed(pending, dismissed) {
    every reason in result { reason is none }
  }

  // A dismissed delete or rewrite is left out only once it would be kept, since doing that sooner
  // could change the other verdicts of a day that never makes it.
  var is_dismissed = List.filled(pending.size, false)
  loop {
    invariant is_dismissed.size == pending.size and every index, entry in pending {
      if is_dismissed[index] { entry.is_dismissed_edit(dismissed) }
    }

    search = Search { good, pending, actions: pending.map(entry => entry.action), is_dismissed }
    reasons = search.take_last_looks(search.blame_until_harmless())
    var would_make_one = false
    for index, entry in pending {
      if reasons[index] is none and entry.is_dismissed_edit(dismissed) {
        is_dismissed[index] = true
        would_make_one = true
      }
    }

    if not would_make_one { return reasons }
  }
}

// A search for the harmful actions of one day.
type Search {
  good: read Snapshot,
  pending: [Entry],
  actions: List<Action>,
  // Whether each action is set aside as dismissed. No replay makes one that is, so it's never
  // blamed.
  is_dismissed: [Bool],
}
  claim is_sound(@good.board) and @is_dismissed.size == @pending.size
  claim @actions == @pending.map(entry => entry.action)

// Verdicts that leave no harmful action in the day.
data Verdicts {
  blamed: List<Harm?>,
  reasons: List<Reason?>,
  // An action's blame is firm if no later action was blamed at the time, and no earlier one's
  // verdict has changed since. Any other may rest on a verdict that was wrong.
  is_firm: List<Bool>,
}

// Leaving one action out may mend what the later ones broke, or make them harmful, so this looks
// again after each.
fn Search.blame_until_harmless(self) -> Verdicts {
  claim @bears_out(result)
  claim if @has_nothing_to_find() { result.keep_all() }

  var blamed = List<Harm?>.filled(@pending.size, none), is_firm = List.filled(@pending.size, false)
  var retries = List.filled(@pending.size, Retry {})
  loop {
    // This is why a firm blame needs no last look.
    invariant @firm_blames_hold(blamed, is_firm)
    invariant @can_blame(blamed)
    invariant if @has_nothing_to_find() {
      every harm in blamed { harm is none }
    }

    (reasons, attempt) = @replay_without(blamed)
    prove if @has_nothing_to_find() { attempt.day == whole_day(@pending) }

    culprit = attempt.first_harmful(@good.board, @actions)
      else return Verdicts { blamed, reasons, is_firm }
    at = culprit.index
    spec blamed_before = blamed
    spec firm_before = is_firm
    is_firm[at..].fill(false)
    is_firm[at] = blamed[at..].all(harm => harm is none)
    reconsider_after(at, attempt.resent.has(at), edit blamed, edit retries)
    blamed[at] = culprit.harm

    // Nothing later was blamed, so this attempt was the day as it was sent.
    prove if is_firm[at] and blamed[at] is some(harm) {
      harms_day_as_sent(@good, @pending, @is_dismissed, blamed, at, harm)
    }

    proof earlier_blames_stay_firm(self, blamed_before, firm_before, blamed, at)
  }
}

// An action may have hidden an earlier culprit's fault, and been blamed in its place, so it gets
// another try without that culprit. Without limits on this, the search could take exponential time.
data Retry { is_used: Bool = false, fresh_starts: Int = 0 }

const max_fresh_starts = 8

// Each action gets one retry. But one that follows a resent line is to be judged as if that line
// had never been sent, so it starts afresh, with its retry unused.
fn reconsider_after(culprit: Size, is_resent: Bool, edit blamed: [Harm?], edit retries: [Retry]) {
  claim every index in 0..min(culprit, blamed.size) { blamed[index] == (old blamed)[index] }
  claim every index, harm in blamed { harm is none or harm == (old blamed)[index] }

  for index in culprit + 1..blamed.size {
    edit retry = retries[index]
    if blamed[index] is none and not retry.is_used { continue }
    if is_resent and retry.fresh_starts < max_fresh_starts {
      retry = Retry { fresh_starts: retry.fresh_starts + 1 }
      blamed[index] = none
    } else if not retry.is_used {
      retry.is_used = true
      blamed[index] = none
    }
  }
}

// Puts back each action whose blame isn't firm, unless that would spoil the day, and returns the
// final reasons.
fn Search.take_last_looks(self, take verdicts: Verdicts) -> List<Reason?> {
  proved require @bears_out(verdicts)
  claim are_fair(@good, @pending, result) and dismissed_in(result) == @is_dismissed
  claim if (old verdicts).keep_all() {
    every reason in result { reason is none }
  }

  // Putting one action back may clear another, so it goes round until none is.
  var cleared = Set<Size>()
  loop {
    var has_changed = false
    for index in 0..@pending.size {
      invariant @bears_out(verdicts)
      invariant if (old verdicts).keep_all() { verdicts.keep_all() }
      invariant has_changed or every seen in 0..index {
        is_rightly_blamed(@good, @pending, @is_dismissed, verdicts.blamed, seen)
      }

      if verdicts.blamed[index] is none or verdicts.is_firm[index] { continue }
      verdicts = @put_back(index, verdicts, cleared) else continue
      cleared.add(index)
      has_changed = true
    }

    prove verdicts.reasons.map(reason => harm_in(reason)) == verdicts.blamed
    if not has_changed { return verdicts.reasons }
  }
}

// Returns the verdicts with a blamed action put back, or none if that would spoil the day. Its
// dependents come back with it, and may be blamed in their turn. One that was `cleared` before may
// not, so that no action is put back twice.
fn Search.put_back(self, index: Size, verdicts: Verdicts, cleared: Set<Size>) -> Verdicts? {
  proved require index < @pending.size and @bears_out(verdicts)
  claim match result {
    some(next) => @bears_out(next)
    none => spoils_if_put_back(@good, @pending, @is_dismissed, verdicts.blamed, index)
  }

  var blamed = copy verdicts.blamed, is_firm = copy verdicts.is_firm
  blamed[index] = none
  is_firm[index..].fill(false)
  loop {
    invariant blamed == verdicts.blamed.with_item_at(index, none)
      or spoils_if_put_back(@good, @pending, @is_dismissed, verdicts.blamed, index)

    (reasons, attempt) = @replay_without(blamed)
    culprit = attempt.first_harmful(@good.board, @actions)
      else return Verdicts { blamed, reasons, is_firm }
    came_back = culprit.index > index and verdicts.reasons[culprit.index] is some(:depends_on(_))
    if not came_back or cleared.has(culprit.index) { return none }
    blamed[culprit.index] = culprit.harm
  }
}

// Replays all but the blamed actions, the dismissed ones and their dependents, and returns why each
// is set aside.
fn Search.replay_without(self, blamed: [Harm?]) -> (List<Reason?>, Attempt) {
  proved require @can_blame(blamed)
  claim is_rebuild(@good, @pending, result.0) and dismissed_in(result.0) == @is_dismissed
  claim every index in 0..@pending.size { harm_in(result.0[index]) == blamed[index] }
  claim identical(result.1.good, @good.board) and result.1.day == day_of(@pending, result.0)
  claim if @has_nothing_to_leave_out(blamed) {
    every reason in result.0 { reason is none }
  }

  var reasons = List<Reason?>(), attempt = Attempt.new(@good.board)
  var sources = Dependence { in_doubt: @good.in_doubt }
  for index, entry in @pending {
    invariant reasons.size == index and are_withheld(@good, @pending, reasons, sources.withheld)
    invariant has_all_dependents(@good, @pending, reasons)
      and has_only_dependents(@good, @pending, reasons)
    invariant every item: Item {
      attempt.board.text_of(item) == text_after(@good, @pending, reasons, index, item)
    }

    invariant identical(attempt.good, @good.board) and attempt.day.size == index
    invariant every at in 0..index {
      harm_in(reasons[at]) == blamed[at]
        and (reasons[at] is some(:dismissed)) == @is_dismissed[at]
        and attempt.day[at] == if reasons[at] is none { some(@pending[at].action) } else { none }
    }

    invariant every id: Text {
      sources.in_doubt.get(id) == doubt_after(@good, @pending, reasons, index, id)
    }

    invariant if @has_nothing_to_leave_out(blamed) {
      every each in reasons { each is none }
    }

    reason: Reason? = match blamed[index] {
      some(harm) => :harmful(harm)
      none if @is_dismissed[index] => :dismissed
      none => sources.source_of(entry.action).map(number => Reason.depends_on(number))
    }

    proof kept_lines_end_doubts(@good, @pending, reasons, index)
    proof verdict_fits(@good, @pending, reasons, sources.withheld, reason)
    proof additions_stay(@good, @pending, reasons, reason)
    sources.follow(entry, is_kept: reason is none, board: attempt.board)
    if reason is none { attempt.apply(entry.action) } else { attempt.skip() }
    reasons.push(reason)
  }

  (reasons, attempt)
}
