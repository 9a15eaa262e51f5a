// What happened in a run.

import ./crowding { Crowding }
import ./event { Unserved }
import ./machine { CoreId }
import ./task { Tally }

// `finished` holds the time that the script ended.
pub type Status = active | finished(Int) | failed(Unserved)

pub data TaskReport { name: Text, status: Status, core: CoreId, tally: Tally }
pub data CoreReport { is_small: Bool, crowding: Crowding }

pub data Report {
  ticks: Int,

  // These are indexed by TaskId and by CoreId.
  tasks: List<TaskReport>,
  cores: List<CoreReport>,

  // All of the capable cores, taken together.
  capable: Crowding,
}
