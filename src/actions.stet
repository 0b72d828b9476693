// What a correction tells the declarant to do.

import ./papers { Entry, Place }
import ./proposals { Change }

// Made by itself, the action clears the discrepancies at the positions in `explains`, which are in
// rising order, and it creates and widens none.
pub data Correction { action: Action, explains: List<Size> }

pub type Action = retype(Retype) | strike(Strike)

// A new value for one entry.
pub data Retype { entry: Entry, change: Change }

// Strike out the line or seal at `place`, or the whole document if that's a heading. It's an exact
// copy of the earlier one at `original`, which stays.
pub data Strike { place: Place, original: Place }
