// Builds the next snapshot from the last good one, without the actions that would spoil it.

part proofs/rebuild

import ./actions { Action, Entry, Item }
import ./audit
import ./blame { Attempt, Harm }
import ./boards { Board, changed_text }
import ./faults { is_sound }
import ./harm { board_after, does_harm, is_harmless }
import ./links { Linker }
import ./snapshots { Reason, SetAside, Snapshot }

// `dismissed` has the numbers of the actions that the journal says were dismissed.
pub fn next_snapshot(good: Snapshot, pending: [Entry], dismissed: Set<Int> = Set()) -> Snapshot {
  proved require is_sound(good.board)
  claim any choose_set_aside(_, _, _) returned reasons {
    are_fair(good, pending, reasons)
      and heed_dismissals(pending, dismissed, reasons)
      and result.set_aside == good.set_aside + listed(pending, reasons, pending.size)
      and identical(result.board, board_after(good.board, day_of(pending, reasons), pending.size))
      and lists_doubts(good, pending, reasons, result)
  }

  // Rule 7. What this leaves in doubt is at risk in the next save too, and so on.
  claim any choose_set_aside(_, _, _) returned reasons {
    every id: Text, text: Text {
      if is_at_risk(good, day_of(pending, reasons), pending, pending.size, id, text) {
        result.board.text_of(:note(id)) == text and result.in_doubt.has(id)
      }
    }
  }

  // The same in a restore's terms: a doubt lasts, and so does its note, if no line adds that id.
  claim every id: Text {
    if good.in_doubt.has(id)
        and good.board.notes.has(id)
        and not has_note_line(pending, pending.size, id) {
      result.board.text_of(:note(id)) == good.board.text_of(:note(id)) and result.in_doubt.has(id)
    }
  }

  claim if are_new(good, pending) {
    identical(result.board, board_after(good.board, audit.unlisted(pending, result), pending.size))
  }

  claim is_sound(result.board)
  claim result.through == (pending.last()?.number else good.through)
  claim good.set_aside.is_prefix_of(result.set_aside)
  claim every item in result.set_aside { good.set_aside.has(item) or pending.has(item.entry) }

  // So the audit has no cause to refuse it.
  claim if are_new(good, pending) { audit.every_text_survives(good, pending, result) }

  // A day with no mistakes loses nothing.
  claim if has_no_mistake(good, pending) and has_none_dismissed(pending, dismissed) {
    result.set_aside == good.set_aside
  }

  // Rule 13. A dismissed delete or rewrite is listed, and so is never made.
  claim every entry in pending {
    if entry.is_dismissed_edit(dismissed) { audit.is_listed(entry, result) }
  }

  reasons = choose_set_aside(good, pending, dismissed)
  var board = copy good.board, set_aside = copy good.set_aside, in_doubt = copy good.in_doubt
  var linker = Linker { links: good.links }
  for index, entry in pending {
    invariant identical(board, board_after(good.board, day_of(pending, reasons), index))
    invariant every at in 0..index {
      audit.changes_texts(good.board, day_of(pending, reasons), at)
    }

    invariant every item: Item {
      board.text_of(item) == text_after(good, pending, reasons, index, item)
    }

    invariant every id: Text {
      in_doubt.get(id) == doubt_after(good, pending, reasons, index, id)
    }

    invariant every id: Text, text: Text {
      if is_at_risk(good, day_of(pending, reasons), pending, index, id, text) {
        board.text_of(:note(id)) == text and in_doubt.has(id)
      }
    }

    invariant every id: Text {
      if good.in_doubt.has(id)
          and good.board.notes.has(id)
          and not has_note_line(pending, index, id) {
        board.text_of(:note(id)) == good.board.text_of(:note(id)) and in_doubt.has(id)
      }
    }

    invariant set_aside == good.set_aside + listed(pending, reasons, index)
    invariant if has_no_mistake(good, pending) and has_none_dismissed(pending, dismissed) {
      set_aside == good.set_aside
    }

    update_doubts(edit in_doubt, entry, is_kept: reasons[index] is none, board: board)
    linker.follow(entry, reasons[index], board)
    match reasons[index] {
      some(reason) => set_aside.push(SetAside { entry, reason })
      none => board.apply(entry.action)
    }
  }

  in_doubt.retain((id, _) => board.notes.has(id))
  links.follow_moves(edit linker.links, set_aside, pending)
  through = pending.last()?.number else good.through
  next = Snapshot { through, board, set_aside, in_doubt, links: take linker.links }
  proof if are_new(good, pending) {
    prove every index, entry in pending {
      audit.is_listed(entry, next) == (reasons[index] is not none)
    }

    prove audit.unlisted(pending, next) == day_of(pending, reasons)
    audit.texts_survive_fitting_day(good, pending, day_of(pending, reasons), next)
  }

  next
}

// A `note` line that's kept ends a doubt. One that's set aside starts one, unless it's resent.
fn update_doubts(edit in_doubt: Map<Text, Int>, entry: Entry, is_kept: Bool, board: Board) {
  :add_note(id, _, _) = entry.action else return
  if is_kept {
    in_doubt.swap_remove(id)
  } else if not board.already_has(entry.action) {
    in_doubt[id] = entry.number
  }
}

// Verdicts that leave no harmful action in the day.
data Verdicts {
  blamed: List<Harm?>,
  reasons: List<Reason?>,
  // An action's blame is firm if no later action was blamed at the time, apart from barred ones,
  // and no earlier one's verdict has changed since. Any other may rest on a verdict that was wrong.
  is_firm: List<Bool>,
}

// Returns why each action is set aside, or none for one that's kept. A dismissed delete or rewrite
// is barred only once it would be kept, since barring it sooner could change the other verdicts of
// a day that never makes it.
fn choose_set_aside(good: Snapshot, pending: [Entry], dismissed: Set<Int>) -> List<Reason?> {
  proved require is_sound(good.board)
  claim are_fair(good, pending, result) and heed_dismissals(pending, dismissed, result)
  claim if has_no_mistake(good, pending) and has_none_dismissed(pending, dismissed) {
    every reason in result { reason is none }
  }

  var barred = Set<Size>()
  loop {
    invariant every index in barred {
      index < pending.size and pending[index].is_dismissed_edit(dismissed)
    }

    reasons = judge(good, pending, barred)
    var made = List<Size>()
    for index, entry in pending {
      if reasons[index] is none and entry.is_dismissed_edit(dismissed) { made.push(index) }
    }

    if made.is_empty() { return reasons }
    barred.extend(made)
  }
}

// Returns the same, with the actions at the `barred` indexes left out from the start.
fn judge(good: Snapshot, pending: [Entry], barred: Set<Size>) -> List<Reason?> {
  proved require is_sound(good.board)
  claim are_fair(good, pending, result)
  claim every index, reason in result {
    (reason is some(:harmful(:dismissed))) == barred.has(index)
  }

  claim if has_no_mistake(good, pending) and barred.is_empty() {
    every reason in result { reason is none }
  }

  all = pending.map(entry => entry.action)
  var verdicts = search(good, pending, all, barred), cleared = Set<Size>()

  // Putting one action back may clear another, so it goes round until none is.
  loop {
    var has_changed = false
    for index in 0..pending.size {
      invariant verdicts.hold_for(good, pending) and bars_just(verdicts.blamed, barred)
      invariant if has_no_mistake(good, pending) and barred.is_empty() { verdicts.keep_all() }
      invariant has_changed
        or every seen in 0..index { is_rightly_blamed(good, pending, verdicts.blamed, seen) }

      if verdicts.blamed[index] is none | some(:dismissed) or verdicts.is_firm[index] { continue }
      verdicts = put_back(index, verdicts, cleared, good, pending, all) else continue
      cleared.add(index)
      has_changed = true
    }

    prove verdicts.reasons.map(reason => harm_in(reason)) == verdicts.blamed
    if not has_changed { return verdicts.reasons }
  }
}

// Leaving one action out may mend what the later ones broke, or make them harmful, so this looks
// again after each.
fn search(good: Snapshot, pending: [Entry], all: [Action], barred: Set<Size>) -> Verdicts {
  proved require is_sound(good.board) and all == pending.map(entry => entry.action)
  claim result.hold_for(good, pending) and bars_just(result.blamed, barred)
  claim if has_no_mistake(good, pending) and barred.is_empty() { result.keep_all() }

  var blamed =
    List<Harm?>.filled_by(pending.size, index => if barred.has(index) { :dismissed } else { none })
  var retries = List.filled(pending.size, Retry {}), is_firm = List.filled(pending.size, false)
  loop {
    // This is why a firm blame needs no last look.
    invariant firm_blames_hold(good, pending, blamed, is_firm)
    invariant if has_no_mistake(good, pending) and barred.is_empty() {
      every harm in blamed { harm is none }
    }

    (reasons, attempt) = replay_without(blamed, good, pending)
    prove if has_no_mistake(good, pending) and barred.is_empty() {
      attempt.day == whole_day(pending)
    }

    culprit = attempt.first_harmful(good.board, all)
      else return Verdicts { blamed, reasons, is_firm }
    at = culprit.index
    spec blamed_before = blamed
    spec firm_before = is_firm
    is_firm[at..].fill(false)
    is_firm[at] = blamed[at..].all(harm => harm is none | some(:dismissed))
    reconsider_after(at, attempt.resent.has(at), edit blamed, edit retries)
    blamed[at] = culprit.harm

    // Nothing later was out but the barred lines, so this attempt was the day as it was sent.
    prove if is_firm[at] and blamed[at] is some(harm) {
      harms_day_as_sent(good, pending, blamed, at, harm)
    }

    proof earlier_blames_stay_firm(good, pending, blamed_before, firm_before, blamed, at)
  }
}

// Returns the verdicts with a blamed action put back, or none if that would spoil the day. Its
// dependents come back with it, and may be blamed in their turn. One that was `cleared` before may
// not, so that no action is put back twice.
fn put_back(
  index: Size,
  verdicts: Verdicts,
  cleared: Set<Size>,
  good: Snapshot,
  pending: [Entry],
  all: [Action],
) -> Verdicts? {
  proved require is_sound(good.board) and all == pending.map(entry => entry.action)
  proved require index < pending.size and verdicts.hold_for(good, pending)
  proved require verdicts.blamed[index] is not some(:dismissed)
  claim match result {
    some(next) => next.hold_for(good, pending) and bar_the_same(next.blamed, verdicts.blamed)
    none => spoils_if_put_back(good, pending, verdicts.blamed, index)
  }

  var blamed = copy verdicts.blamed, is_firm = copy verdicts.is_firm
  blamed[index] = none
  is_firm[index..].fill(false)
  loop {
    invariant blamed == verdicts.blamed.with_item_at(index, none)
      or spoils_if_put_back(good, pending, verdicts.blamed, index)

    (reasons, attempt) = replay_without(blamed, good, pending)
    culprit = attempt.first_harmful(good.board, all)
      else return Verdicts { blamed, reasons, is_firm }
    came_back = culprit.index > index and verdicts.reasons[culprit.index] is some(:depends_on(_))
    if not came_back or cleared.has(culprit.index) { return none }
    blamed[culprit.index] = culprit.harm
  }
}

// An action may have hidden an earlier culprit's fault, and been blamed in its place, so it gets
// another try without that culprit. Without limits on this, the search could take exponential time.
data Retry { is_used: Bool = false, fresh_starts: Int = 0 }

const max_fresh_starts = 8

// Each action gets one retry. But one that follows a resent line is to be judged as if that line
// had never been sent, so it starts afresh, with its retry unused.
fn reconsider_after(culprit: Size, is_resent: Bool, edit blamed: [Harm?], edit retries: [Retry]) {
  claim every index in 0..min(culprit, blamed.size) { blamed[index] == (old blamed)[index] }
  claim bar_the_same(blamed, old blamed)

  for index in culprit + 1..blamed.size {
    edit retry = retries[index]
    if blamed[index] is some(:dismissed) or (blamed[index] is none and not retry.is_used) {
      continue
    }

    if is_resent and retry.fresh_starts < max_fresh_starts {
      retry = Retry { fresh_starts: retry.fresh_starts + 1 }
      blamed[index] = none
    } else if not retry.is_used {
      retry.is_used = true
      blamed[index] = none
    }
  }
}

// Replays all but the blamed actions and their dependents, and returns why each is set aside.
fn replay_without(blamed: [Harm?], good: Snapshot, pending: [Entry]) -> (List<Reason?>, Attempt) {
  proved require blamed.size == pending.size
  claim is_rebuild(good, pending, result.0)
  claim every index in 0..pending.size { harm_in(result.0[index]) == blamed[index] }
  claim identical(result.1.good, good.board) and result.1.day == day_of(pending, result.0)
  claim if heeds_doubts(good, pending) and every harm in blamed { harm is none } {
    every reason in result.0 { reason is none }
  }

  var reasons = List<Reason?>(), attempt = Attempt.new(good.board), in_doubt = copy good.in_doubt

  // The notes and groups whose last addition was set aside, with that action's index.
  var withheld = Map<Item, Size>()
  for index, entry in pending {
    invariant reasons.size == index and are_withheld(good, pending, reasons, withheld)
    invariant has_all_dependents(good, pending, reasons)
      and has_only_dependents(good, pending, reasons)
    invariant every item: Item {
      attempt.board.text_of(item) == text_after(good, pending, reasons, index, item)
    }

    invariant identical(attempt.good, good.board) and attempt.day.size == index
    invariant every at in 0..index {
      harm_in(reasons[at]) == blamed[at]
        and attempt.day[at] == if reasons[at] is none { some(pending[at].action) } else { none }
    }

    invariant every id: Text {
      in_doubt.get(id) == doubt_after(good, pending, reasons, index, id)
    }

    invariant if heeds_doubts(good, pending) and every harm in blamed { harm is none } {
      every each in reasons { each is none }
    }

    reason: Reason? = match blamed[index] {
      some(harm) => :harmful(harm)
      none => match withheld_source(entry.action, withheld) {
        some(source) => :depends_on(pending[source].number)
        none => doubted_source(entry.action, in_doubt).map(number => Reason.depends_on(number))
      }
    }

    proof kept_lines_end_doubts(good, pending, reasons, index)
    proof verdict_fits(good, pending, reasons, withheld, reason)
    proof additions_stay(good, pending, reasons, reason)
    update_doubts(edit in_doubt, entry, is_kept: reason is none, board: attempt.board)
    if reason is none {
      attempt.apply(entry.action)
      if not withheld.is_empty() and entry.action.adds() is some(item) {
        withheld.swap_remove(item)
      }
    } else {
      attempt.skip()
      if entry.action.adds() is some(item) and not attempt.board.already_has(entry.action) {
        withheld[item] = index
      }
    }

    reasons.push(reason)
  }

  (reasons, attempt)
}

// Returns the index of an action that's set aside, and that this one depends on.
fn withheld_source(action: Action, withheld: Map<Item, Size>) -> Size? {
  claim match result {
    some(source) => any item, index in withheld { index == source and names(action, item) }
    none => every item, _ in withheld { not names(action, item) }
  }

  if withheld.is_empty() { return none }
  for item in action.needs() {
    if withheld.get(item) is some(source) { return source }
  }

  none
}

// Returns the number of the line that put a note in doubt, if the action would take its text.
fn doubted_source(action: Action, in_doubt: Map<Text, Int>) -> Int? {
  if action is :delete_note(id) | :edit_note(id, _) { in_doubt.get(id) } else { none }
}

// The note had this text when it was saved in doubt, or when a line with other text reused its id.
// Of the first `count` actions, no later one that's kept has resent it.
spec fn is_at_risk(
  good: Snapshot,
  day: [Action?],
  pending: [Entry],
  count: Int,
  id: Text,
  text: Text,
) -> Bool {
  if count <= 0 {
    return good.in_doubt.has(id) and good.board.text_of(:note(id)) == text
  }

  if pending.get(count - 1)?.action is some(:add_note(named, _, sent)) and named == id {
    if sent == text and day.get(count - 1) is some(some(_)) { return false }
    if sent != text and board_after(good.board, day, count - 1).text_of(:note(id)) == text {
      return true
    }
  }

  is_at_risk(good, day, pending, count - 1, id, text)
}

// The day is harmless as it was sent, and takes no text from a note in doubt.
spec fn has_no_mistake(good: Snapshot, pending: [Entry]) -> Bool {
  is_harmless(good.board, whole_day(pending)) and heeds_doubts(good, pending)
}

spec fn has_none_dismissed(pending: [Entry], dismissed: Set<Int>) -> Bool {
  every entry in pending { not entry.is_dismissed_edit(dismissed) }
}

// Rule 13. No dismissed delete or rewrite is kept, and nothing else is set aside as one.
spec fn heed_dismissals(pending: [Entry], dismissed: Set<Int>, reasons: [Reason?]) -> Bool {
  reasons.size == pending.size and every index, entry in pending {
    if entry.action is :delete_note(_) | :edit_note(_, _) and dismissed.has(entry.number) {
      reasons[index] is not none
    } else {
      reasons[index] is not some(:harmful(:dismissed))
    }
  }
}

// Each note in doubt is resent before it's deleted or rewritten.
spec fn heeds_doubts(good: Snapshot, pending: [Entry]) -> Bool {
  every later, entry in pending {
    if entry.action is :delete_note(id) | :edit_note(id, _) and good.in_doubt.has(id) {
      has_note_line(pending, later, id)
    }
  }
}

spec fn has_note_line(pending: [Entry], count: Int, id: Text) -> Bool {
  any index in 0..count {
    pending.get(index)?.action is some(:add_note(other, _, _)) and other == id
  }
}

// No two of the entries have one number, and none is in the set-aside list yet.
spec fn are_new(good: Snapshot, pending: [Entry]) -> Bool {
  every later, entry in pending {
    not audit.is_listed(entry, good)
      and every earlier in 0..later { pending[earlier].number != entry.number }
  }
}

// Rule 4. What's kept does no harm, and what's set aside is harmful, depends on something that is,
// or was dismissed.
spec fn are_fair(good: Snapshot, pending: [Entry], reasons: [Reason?]) -> Bool {
  is_rebuild(good, pending, reasons)
    and is_harmless(good.board, day_of(pending, reasons))
    and every index in 0..pending.size {
      is_rightly_blamed(good, pending, reasons.map(reason => harm_in(reason)), index)
    }
}

spec fn is_rightly_blamed(good: Snapshot, pending: [Entry], blamed: [Harm?], index: Int) -> Bool {
  if blamed.get(index) is some(some(harm)) {
    harm is :dismissed
      or harms_day_as_sent(good, pending, blamed, index, harm)
      or spoils_if_put_back(good, pending, blamed, index)
  }
}

// The action does this harm in the day as it was sent, less what's blamed before it and what's
// barred.
spec fn harms_day_as_sent(
  good: Snapshot,
  pending: [Entry],
  blamed: [Harm?],
  index: Int,
  harm: Harm,
) -> Bool {
  any trial: List<Reason?> {
    is_rebuild(good, pending, trial)
      and blames_just_before(blamed, index, trial)
      and does_harm(good.board, day_of(pending, trial), index, harm)
  }
}

spec fn blames_just_before(blamed: [Harm?], index: Int, trial: [Reason?]) -> Bool {
  trial.size == blamed.size and every at in 0..trial.size {
    harm_in(trial[at])
      == if at < index or blamed[at] is some(:dismissed) { blamed[at] } else { none }
  }
}

// The day isn't harmless if the action and its dependents are put back, and the rest stay out.
spec fn spoils_if_put_back(good: Snapshot, pending: [Entry], blamed: [Harm?], index: Int) -> Bool {
  any trial: List<Reason?> {
    is_rebuild(good, pending, trial)
      and trial.size == blamed.size
      and (every at in 0..trial.size {
        harm_in(trial[at]) == if at == index { none } else { blamed[at] }
      })
      and not is_harmless(good.board, day_of(pending, trial))
  }
}

// Besides the actions that are called harmful, the reasons set aside just their dependents.
spec fn is_rebuild(good: Snapshot, pending: [Entry], reasons: [Reason?]) -> Bool {
  reasons.size == pending.size
    and has_all_dependents(good, pending, reasons)
    and has_only_dependents(good, pending, reasons)
}

spec fn harm_in(reason: Reason?) -> Harm? {
  if reason is some(:harmful(harm)) { harm } else { none }
}

spec fn whole_day(pending: [Entry]) -> [Action?] { pending.map(entry => some(entry.action)) }

// The actions in their order, with none in place of each that has a reason to be set aside.
spec fn day_of(pending: [Entry], reasons: [Reason?]) -> [Action?] {
  range_list(0, min(pending.size, reasons.size))
    .map(index => if reasons[index] is none { some(pending[index].action) } else { none })
}

// The later action names a note or a group that the earlier one was the last to add.
spec fn depends(
  good: Snapshot,
  pending: [Entry],
  reasons: [Reason?],
  later: Int,
  earlier: Int,
) -> Bool {
  0 <= earlier < later < pending.size
    and added(good, pending, reasons, earlier) is some(item)
    and names(pending[later].action, item)
    and every between in earlier + 1..later { added(good, pending, reasons, between) != item }
}

// A note on the board is in doubt if the last line to add its id was set aside. No other is.
spec fn lists_doubts(good: Snapshot, pending: [Entry], reasons: [Reason?], next: Snapshot) -> Bool {
  every id: Text {
    doubt = doubt_after(good, pending, reasons, pending.size, id)
    next.in_doubt.get(id) == if next.board.notes.has(id) { doubt } else { none }
  }
}

// A delete or a rewrite also depends on the line that put its note in doubt, in any earlier save.
spec fn doubt_at(good: Snapshot, pending: [Entry], reasons: [Reason?], index: Int) -> Int? {
  :delete_note(id) | :edit_note(id, _) = (try pending.get(index)).action else return none
  doubt_after(good, pending, reasons, index, id)
}

// The number of the last line to add the note's id before `count`, if that line was set aside.
spec fn doubt_after(
  good: Snapshot,
  pending: [Entry],
  reasons: [Reason?],
  count: Int,
  id: Text,
) -> Int? {
  if count <= 0 or count > pending.size or count > reasons.size { return good.in_doubt.get(id) }
  if added(good, pending, reasons, count - 1) != Item.note(id) {
    return doubt_after(good, pending, reasons, count - 1, id)
  }

  if reasons[count - 1] is none { none } else { pending[count - 1].number }
}

// A line that's set aside adds nothing if the rebuilt board already has its item, with its text.
spec fn added(good: Snapshot, pending: [Entry], reasons: [Reason?], index: Int) -> Item? {
  (item, text) = try match (try pending.get(index)).action {
    :add_note(id, _, text) => some((Item.note(id), text))
    :add_group(id, _, title) => some((Item.group(id), title))
    else => none
  }

  is_set_aside = (try reasons.get(index)) is not none
  if is_set_aside and text_after(good, pending, reasons, index, item) == text { none } else { item }
}

// The item's text or title once those of the first `count` actions that are kept have been made.
spec fn text_after(
  good: Snapshot,
  pending: [Entry],
  reasons: [Reason?],
  count: Int,
  item: Item,
) -> Text? {
  if count <= 0 or count > pending.size or count > reasons.size { return good.board.text_of(item) }
  before = text_after(good, pending, reasons, count - 1, item)
  if reasons[count - 1] is none {
    changed_text(pending[count - 1].action, item, before)
  } else {
    before
  }
}

spec fn names(action: Action, item: Item) -> Bool {
  match item {
    :note(id) => match action {
      :edit_note(note, _) | :move_note(note, _) | :delete_note(note) => note == id
      :vote(_, note, _) => note == id
      else => false
    }
    :group(id) => match action {
      :add_note(_, group, _) | :move_note(_, group) | :add_group(_, group, _) => group == id
      :rename_group(group, _) | :remove_group(group) => group == id
      :nest_group(group, parent) => group == id or parent == id
      else => false
    }
  }
}

// No action is kept if one that it depends on is set aside.
spec fn has_all_dependents(good: Snapshot, pending: [Entry], reasons: [Reason?]) -> Bool {
  every later in 0..reasons.size {
    (doubt_at(good, pending, reasons, later) is none or reasons[later] is not none)
      and every earlier in 0..later {
        if depends(good, pending, reasons, later, earlier) and reasons[earlier] is not none {
          reasons[later] is not none
        }
      }
  }
}

// An action that's listed as a dependent does depend on the one that it names, which is set aside.
spec fn has_only_dependents(good: Snapshot, pending: [Entry], reasons: [Reason?]) -> Bool {
  every later in 0..reasons.size {
    if reasons[later] is some(:depends_on(number)) {
      doubt_at(good, pending, reasons, later) == number or any earlier in 0..later {
        depends(good, pending, reasons, later, earlier)
          and pending[earlier].number == number
          and reasons[earlier] is not none
      }
    }
  }
}

// Those of the first `count` actions that have a reason to be set aside, in order.
spec fn listed(pending: [Entry], reasons: [Reason?], count: Int) -> [SetAside] {
  claim every item in result {
    any index in 0..count {
      pending.get(index) == item.entry and reasons.get(index) is some(some(_))
    }
  }

  claim if count <= min(pending.size, reasons.size) {
    every index in 0..count {
      reasons[index] is none or any item in result { item.entry == pending[index] }
    }
  }

  if count <= 0 or count > pending.size or count > reasons.size { return [] }
  earlier = listed(pending, reasons, count - 1)
  reason = reasons[count - 1] else return earlier
  earlier + [SetAside { entry: pending[count - 1], reason }]
}
