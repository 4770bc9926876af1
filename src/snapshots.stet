// What a save holds: the board, the list of actions that were left out of it, and the notes that
// those have put in doubt.
import json { Json }
import ./actions { Entry }
import ./blame { Harm }
import ./boards { Board, Misfit }
import ./faults { Fault }
import ./links { Link }

// `depends_on` has the number of an earlier action that was set aside. `dismissed` is for a delete
// or a rewrite that would be made, but that the journal says was dismissed.
pub type Reason = harmful(Harm) | depends_on(Int) | dismissed
pub data SetAside { entry: Entry, reason: Reason }

// Whether a line that's set aside for this reason may depend on another, and so has a link.
pub fn Reason.has_link(self) -> Bool { self is :depends_on(_) | :dismissed }

// What an app is told of an action that a save sets aside, or that a restore or a dismissal takes
// up.
pub type Fate = restored | outdated | dismissed | set_aside(Reason)
pub data Outcome { entry: Entry, fate: Fate }

pub fn SetAside.outcome(self) -> Outcome { Outcome { entry: @entry, fate: :set_aside(@reason) } }

// `through` is the number of the last action that was either applied or set aside.
// `in_doubt` has each note on the board whose id was last added by a line that was set aside, with
// that line's number. A delete or a rewrite of such a note may be meant for that line's.
// `links` has an entry for each listed line whose reason `has_link`, by its number, apart from
// those that an older version saved.
pub data Snapshot {
  through: Int = 0,
  board: Board = Board {},
  set_aside: List<SetAside> = [],
  in_doubt: Map<Text, Int> = Map(),
  links: Map<Int, Link> = Map(),
}

pub Snapshot is Json { is_saved = true }

// A new snapshot, with what became of each action that its save has to report, in order.
pub data Save { next: Snapshot, outcomes: List<Outcome> }

pub fn Save.lines(self) -> List<Entry> { @outcomes.map(outcome => outcome.entry) }

// The part of a snapshot that an app loads.
data ForApp { through: Int, board: Board, set_aside: List<SetAside>, in_doubt: Map<Text, Int> }

ForApp is Json

pub fn json_for_app(take snapshot: Snapshot) -> Text {
  Snapshot { through, board, set_aside, in_doubt, .. } = take snapshot
  json.encode(ForApp { through, board, set_aside, in_doubt })
}

// The file and `show --json` give a dismissed action's reason as {"harmful":"dismissed"}.
pub type WrittenReason = harmful(WrittenHarm) | depends_on(Int)
pub type WrittenHarm = misfit(Misfit) | fault(Fault) | dismissed

pub Reason is StandIn {
  As = WrittenReason
  is_lossless = true

  fn stand_in(self) -> WrittenReason {
    match self {
      :harmful(:misfit(misfit)) => :harmful(:misfit(misfit))
      :harmful(:fault(fault)) => :harmful(:fault(fault))
      :depends_on(number) => :depends_on(number)
      :dismissed => :harmful(:dismissed)
    }
  }

  fn from_stand_in(take written: WrittenReason) -> Reason? {
    match take written {
      :harmful(:misfit(misfit)) => :harmful(:misfit(misfit))
      :harmful(:fault(fault)) => :harmful(:fault(fault))
      :depends_on(number) => :depends_on(number)
      :harmful(:dismissed) => :dismissed
    }
  }
}
