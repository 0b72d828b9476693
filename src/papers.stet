// The documents that a caller passes in, and the way that a report points back into them.
//
// A cargo is one item of one invoice, so an invoice number and an item code link the documents.
// Weights are gross, in grams.

// A line of an invoice or of a packing list.
pub data ItemLine { item: Text, packages: Int, grams: Int }

pub data Invoice { number: Text, lines: List<ItemLine> }

// How the goods of one invoice were packed.
pub data PackingList { invoice: Text, lines: List<ItemLine> }

// How much of one cargo a wagon carries.
pub data NoteLine { invoice: Text, item: Text, packages: Int, grams: Int }

pub data WagonNote { wagon: Text, lines: List<NoteLine>, seals: List<Text> }

// How much of one cargo was moved from one old wagon to one new wagon.
pub data TallyLine {
  invoice: Text,
  item: Text,
  old_wagon: Text,
  new_wagon: Text,
  packages: Int,
  grams: Int,
}

pub data TallySeal { wagon: Text, seal: Text }

// What was counted at the transfer, with the seals cut off old wagons and those put on new ones.
pub data Tally { lines: List<TallyLine>, old_seals: List<TallySeal>, new_seals: List<TallySeal> }

// All the documents of one transfer.
pub data Papers {
  invoices: List<Invoice>,
  packing_lists: List<PackingList>,
  old_notes: List<WagonNote>,
  tallies: List<Tally>,
  new_notes: List<WagonNote>,
}

// Which of the lists in Papers a document is in.
pub type Kind = invoice | packing_list | old_note | tally | new_note

// A heading has an invoice's number, a packing list's invoice or a note's wagon. The seals of an
// old note are `old_seal`, and those of a new note are `new_seal`.
pub type Part = heading | line | old_seal | new_seal

// A heading, a line or a seal. `document` and `index` are positions in the caller's lists, from 0.
// A heading's index is 0.
pub data Place { kind: Kind, document: Size, part: Part, index: Size }

pub type Field = invoice | item | old_wagon | new_wagon | seal | packages | grams

// One value that somebody typed.
pub data Entry { place: Place, field: Field }

// The largest count, weight or tolerance in grams. As a weight, it's a million tonnes.
export const max_amount = 1_000_000_000_000

// The most lines and seals in one call. With max_amount, this keeps every total within 64 bits.
export const max_rows = 4_000_000

// The largest tolerance as a share, in hundredths of a percent. It's 10%.
export const max_share = 1000

// The largest step that suggested weights are rounded to, in grams. It's a tonne.
export const max_step = 1_000_000

// The most swaps in one report.
export const max_swaps = 100_000

pub type Amount = Int where 0 <= it <= max_amount
pub type Share = Int where 0 <= it <= max_share
pub type Step = Int where 1 <= it <= max_step

// Why the papers weren't checked.
pub type Refusal =
  // The text is empty or all spaces. Two blanks would otherwise pass for a match.
  | blank(Entry)
  // The number is negative, or over max_amount.
  | out_of_range(Entry)
  // The tolerance's grams aren't from 0 to max_amount, or its share isn't from 0 to max_share.
  | bad_tolerance
  // There are more than max_rows lines and seals.
  | too_many_rows
  // The step isn't from 1 to max_step.
  | bad_step
