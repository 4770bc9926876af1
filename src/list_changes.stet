// What a restore and a dismissal have in common. Each is either refused or journaled and saved
// alone.
import ./outline

// Why a restore or a dismissal is refused.
pub type Refusal = not_listed(Int) | unsuitable(Int) | id_taken(Text) | loses_text(Int)

pub fn Refusal.message(self) -> Text {
  match self {
    :not_listed(number) => "action {number} isn't set aside"
    :unsuitable(number) => "action {number} can't be restored that way"
    :id_taken(id) => "{outline.safe_to_show(id)} is already on the board"
    :loses_text(number) => "dismissing that would lose the note's text in action {number}"
  }
}
