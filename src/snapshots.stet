// What a save holds: the board, and the list of actions that were left out of it.
import json { Json }
import ./actions { Entry }
import ./blame { Harm }
import ./boards { Board }

// `depends_on` has the number of an earlier action that was set aside.
pub type Reason = harmful(Harm) | depends_on(Int)
pub data SetAside { entry: Entry, reason: Reason }

// `through` is the number of the last action that was either applied or set aside.
pub data Snapshot { through: Int = 0, board: Board = Board {}, set_aside: List<SetAside> = [] }

pub Snapshot is Json { is_saved = true }
