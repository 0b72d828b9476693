// What a correction tells the declarant to do.

import ./papers { Entry }
import ./proposals { Change }

// Made by itself, the action clears the discrepancies at the positions in `explains`, which are in
// rising order, and it creates and widens none.
pub data Correction { action: Action, explains: List<Size> }

pub type Action = | retype(Retype)

// A new value for one entry.
pub data Retype { entry: Entry, change: Change }
