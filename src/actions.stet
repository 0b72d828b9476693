// What a correction tells the declarant to do.

import ./entries { Value }
import ./papers { Amount, Entry, Field, Place }

// Made by itself, the action clears the discrepancies at the positions in `explains`, which are in
// rising order, and it creates and widens none.
pub data Correction { action: Action, explains: List<Size> }

pub type Action = retype(Retype) | swap(Swap) | strike(Strike) | add(NewLine)

// A new value for one entry.
pub data Retype { entry: Entry, change: Change }

pub type Change = number(NumberChange) | text(TextChange)

// A new count or weight. A weight only has to come within the allowance, so any value from `lowest`
// to `highest` does as well as `to`, which is the one that best fits its cargo in its own wagon, or
// else on the other documents. A weight's `to` is then rounded to the step, if the range allows.
pub data NumberChange { from: Amount, to: Amount, lowest: Amount, highest: Amount }

// A new invoice number, item code, wagon number or seal.
pub data TextChange { from: Text, to: Text }

// Two places on one kind of document exchange their values. `first` is the earlier place, and a
// list of seals is named by its first seal.
pub data Swap { first: Place, second: Place, values: Swapped }

// In each of these, `first` is what the first place has now, and `second` what the second has.
pub type Swapped =
  // One text in two headings, lines or seals.
  | texts(SwappedTexts)
  // Either the counts or the weights of two lines.
  | numbers(SwappedNumbers)
  // Both the counts and the weights of two lines.
  | amounts(SwappedAmounts)
  // The whole lists of seals of two wagon notes. The wagon numbers stay where they are.
  | seals(SwappedSeals)

pub data SwappedTexts { field: Field, first: Text, second: Text }
pub data SwappedNumbers { field: Field, first: Amount, second: Amount }
pub data SwappedAmounts { first: Amounts, second: Amounts }
pub data SwappedSeals { first: SealList, second: SealList }

pub data Amounts { packages: Amount, grams: Amount }
pub data SealList { wagon: Text, seals: List<Text> }

// Strike out the line or seal at `place`, or the whole document if that's a heading. It's an exact
// copy of the earlier one at `original`, which stays.
pub data Strike { place: Place, original: Place }

// Add a cargo line at `place`, which is just after its document's last. The texts include the one
// in that document's heading, and a wagon is empty if the document names none. Any weight from
// `lowest` to `highest` does as well as `grams`, which best fits its cargo in its own wagon, or
// else on the other documents, and is then rounded to the step if the range allows.
pub data NewLine {
  place: Place,
  invoice: Text,
  item: Text,
  old_wagon: Text,
  new_wagon: Text,
  packages: Amount,
  grams: Amount,
  lowest: Amount,
  highest: Amount,
}

pub spec fn count_swaps(corrections: [Correction]) -> Int {
  corrections.count(each => each.action is :swap(_))
}

pub spec fn old_value(change: Change) -> Value {
  match change {
    :number(number) => :number(number.from)
    :text(text) => :text(text.from)
  }
}

pub spec fn new_value(change: Change) -> Value {
  match change {
    :number(number) => :number(number.to)
    :text(text) => :text(text.to)
  }
}

// Whether the change offers this value.
pub spec fn allows(change: Change, value: Value) -> Bool {
  match change {
    :number(range) => value is :number(number) and range.lowest <= number <= range.highest
    :text(text) => value == :text(text.to)
  }
}
