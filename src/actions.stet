// What a correction tells the declarant to do.

import ./papers { Amount, Entry, Place }
import ./proposals { Change }

// Made by itself, the action clears the discrepancies at the positions in `explains`, which are in
// rising order, and it creates and widens none.
pub data Correction { action: Action, explains: List<Size> }

pub type Action = retype(Retype) | strike(Strike) | add(NewLine)

// A new value for one entry.
pub data Retype { entry: Entry, change: Change }

// Strike out the line or seal at `place`, or the whole document if that's a heading. It's an exact
// copy of the earlier one at `original`, which stays.
pub data Strike { place: Place, original: Place }

// Add a cargo line at `place`, which is just after its document's last. The texts include the one
// in that document's heading, and a wagon is empty if the document names none. Any weight from
// `lowest` to `highest` does as well as `grams`, which fits the other documents most closely.
pub data NewLine {
  place: Place,
  invoice: Text,
  item: Text,
  old_wagon: Text,
  new_wagon: Text,
  packages: Amount,
  grams: Amount,
  lowest: Amount,
  highest: Amount,
}
