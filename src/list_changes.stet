// What a restore and a dismissal have in common. Each is either refused, or is journaled with what
// a rebuild will need to repeat it, and saved alone.
import ./actions { Action, Restore }
import ./dismiss
import ./older_lists
import ./outline
import ./restore
import ./snapshots { Snapshot }

// A restore or a dismissal, with just what its line says.
pub type ListChange = restore(Restore) | dismiss(number: Int)

pub type Ruling = accepted(Action) | refused(Refusal)
pub type Refusal = not_listed(Int) | unsuitable(Int) | id_taken(Text) | loses_text(Int)

// Returns the action to journal for the change, or why it's refused.
pub fn rule_on(good: Snapshot, change: ListChange) -> Ruling {
  claim match result {
    :accepted(action) => stands_for(action, change) and not is_refused(good, change)
    :refused(_) => is_refused(good, change)
  }

  match change {
    :restore(request) => {
      if restore.refusal(good, request) is some(refusal) { return :refused(refusal) }
      :accepted(:restore(Restore { ..request, last_unlinked: older_lists.last_unlinked(good) }))
    }
    :dismiss(number) => {
      request = dismiss.request_for(good, number)
      if dismiss.refusal(good, request) is some(refusal) { return :refused(refusal) }
      :accepted(:dismiss(request))
    }
  }
}

pub fn Refusal.message(self) -> Text {
  match self {
    :not_listed(number) => "action {number} isn't set aside"
    :unsuitable(number) => "action {number} can't be restored that way"
    :id_taken(id) => "{outline.safe_to_show(id)} is already on the board"
    :loses_text(number) => "dismissing that would lose the note's text in action {number}"
  }
}

pub spec fn is_refused(good: Snapshot, change: ListChange) -> Bool {
  match change {
    :restore(request) => restore.refusal(good, request) is not none
    :dismiss(number) => dismiss.refusal(good, dismiss.request_for(good, number)) is not none
  }
}

// The action has all that the line said.
pub spec fn stands_for(action: Action, change: ListChange) -> Bool {
  match change {
    :restore(sent) =>
      action is :restore(taken) and Restore { ..taken, last_unlinked: sent.last_unlinked } == sent
    :dismiss(number) => action is :dismiss(taken) and taken.number == number
  }
}
