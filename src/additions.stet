// Searches for cargo lines that were left out.

part proofs/additions

import ./actions { Correction, NewLine, NumberChange }
import ./comparisons { Balance, Comparison, Side, Subject, side_of, subject_of }
import ./edits { can_be_added, does_just, is_safe_in, new_row }
import ./fitting { is_fitted, suits_own_wagon }
import ./inquiry { Inquiry, clears_just }
import ./ledger { Mismatch }
import ./margins { margin_of }
import ./numbers { does_as_well, stands_for_weights, weights_for_new, with_line }
import ./papers { Amount, Kind, Place, max_amount, max_rows }
import ./reading { is_tidy, is_well_formed }
import ./rows { Reference, Row }
import ./rules { opposite }
import ./spans { Area, Span }
import ./tolerance { Tolerance }
import ./trial { is_harmless }
import ./vacancies { Needs, Vacancies, has_true_texts }

// The texts of a line. The wagons that its kind of document doesn't name are empty.
type Route { kind: Kind, invoice: Text, item: Text, old_wagon: Text, new_wagon: Text }

// A line that's still to be given a place and a weight.
type Draft { route: Route, packages: Amount }

pub fn find_additions(inquiry: Inquiry) -> List<Correction> {
  claim every each in result { each.action is :add(_) and is_safe_in(each, inquiry) }
  claim every each in result { is_fitted(each, inquiry.ledger.rows) }

  rows = inquiry.ledger.rows
  if rows.size == max_rows { return [] }
  drafts = drafts_for(inquiry)
  if drafts.is_empty() { return [] }

  taken = routes_taken(Set.of(drafts.map(draft => draft.route)), rows)
  next = next_places(rows)
  var additions = List<Correction>()
  for draft in drafts {
    if taken.has(draft.route) { continue }
    line = draft.line_at(next.get(draft.route.heading()) else continue)
    proof draft_can_be_added(draft, line.place, rows)
    for range in weights_for_new(line, inquiry.ledger, inquiry.tolerance) {
      additions.push(try_adding(line, range, inquiry) else continue)
    }
  }

  additions
}

fn Draft.line_at(self, place: Place) -> Row {
  Route { invoice, item, old_wagon, new_wagon, .. } = @route
  Row { place, invoice, item, old_wagon, new_wagon, packages: @packages }
}

fn try_adding(line: Row, range: NumberChange, inquiry: Inquiry) -> Correction? {
  spec rows = inquiry.ledger.rows
  proved require rows.size < max_rows, can_be_added(line, rows)
  proved require stands_for_weights(range, line, rows, inquiry.tolerance)
  proved require suits_own_wagon(range.to, range.lowest, range.highest, line, rows), line.grams == 0
  claim if result is some(found) { found.action is :add(_) and is_safe_in(found, inquiry) }
  claim if result is some(found) { is_fitted(found, rows) }

  weighed = Row { ..line, grams: range.to }
  if not Comparison.all.any(comparison => settles(weighed, comparison, inquiry)) { return none }
  explains = try inquiry.explained([], [weighed], proof_only(with_line(rows, line, range.to)))

  Row { place, invoice, item, old_wagon, new_wagon, packages, grams, .. } = weighed
  NumberChange { lowest, highest, .. } = range
  added = NewLine { place, invoice, item, old_wagon, new_wagon, packages, grams, lowest, highest }
  prove every weight: Amount {
    if lowest <= weight <= highest {
      can_be_added(new_row(added, weight), rows)
        and does_just(
          explains,
          rows,
          rows + [new_row(added, weight)],
          inquiry.mismatches,
          inquiry.tolerance,
        )
    }
  } by {
    prove new_row(added, weight) == Row { ..line, grams: weight }
    any_weight_will_do(weight, line, range, explains, rows, inquiry.mismatches, inquiry.tolerance)
  }

  Correction { action: :add(added), explains }
}

// Returns whether the line takes its cargo from disagreeing to agreeing in both count and weight.
fn settles(line: Row, comparison: Comparison, inquiry: Inquiry) -> Bool {
  if not comparison.is_full { return false }
  side = side_of(line, comparison) else return false
  before = inquiry.ledger.balance(subject_of(line, comparison))
  after = before.plus(Balance.of(line, side))
  not before.agrees(comparison, inquiry.tolerance) and after.agrees(comparison, inquiry.tolerance)
}

fn route_of(row: Row) -> Route {
  Row { invoice, item, old_wagon, new_wagon, .. } = row
  Route { kind: row.place.kind, invoice, item, old_wagon, new_wagon }
}

// Returns those of the routes that some line already has.
fn routes_taken(routes: Set<Route>, rows: [Row]) -> Set<Route> {
  Set.of(rows.filter(row => routes.has(route_of(row))).map(route_of))
}

type Heading { kind: Kind, text: Text }

fn Route.heading(self) -> Heading {
  text: Str = match @kind {
    :invoice | :packing_list => @invoice
    :old_note => @old_wagon
    :tally => ""
    :new_note => @new_wagon
  }

  Heading { kind: @kind, text }
}

// For each heading, returns the place after the lines of the last document that has it.
fn next_places(rows: [Row]) -> Map<Heading, Place> {
  claim every heading, place in result { is_under(place, heading, rows) }

  var places = Map<Heading, Place>()
  for document in rows.chunks_by(row => (row.place.kind, row.place.document)) {
    index = document.count(row => row.place.part == :line)
    places[route_of(document[0]).heading()] = Place { ..document[0].place, part: :line, index }
  }

  places
}

// Returns the lines that have just the count that some cargo lacks, where it disagrees.
fn drafts_for(inquiry: Inquiry) -> List<Draft> {
  claim every draft in result { is_whole(draft.route) }

  subjects = Set.of(inquiry.mismatches.map(each => each.subject)).into_list()
  var drafts = Set.of(subjects.flat_map(subject => {
    Side.all.filter_map(side => first_line(side, subject, inquiry))
  }))

  drafts.extend(tally_lines(:old_to_tally, :tally_to_new, subjects, inquiry))
  drafts.extend(tally_lines(:tally_to_new, :old_to_tally, subjects, inquiry))
  drafts.into_list()
}

// Returns a line with the subject's texts, and the count that one side lacks.
fn draft_on(side: Side, subject: Subject, inquiry: Inquiry) -> Draft? {
  proved require subject.comparison.is_full, subject.comparison.part == :line
  claim if result is some(draft) { is_begun(draft.route, side, subject.comparison) }

  balance = inquiry.ledger.balance(subject)
  Subject { comparison, invoice, item, wagon, .. } = subject
  if balance.facing(side).rows == 0 { return none }
  proof has_true_texts(subject, opposite(side), inquiry.ledger.rows)
  route = Route {
    kind: if side == :earlier { comparison.earlier } else { comparison.later },
    invoice,
    item,
    old_wagon: if comparison == :old_to_tally { wagon } else { "" },
    new_wagon: if comparison == :tally_to_new { wagon } else { "" },
  }

  Draft {
    route,
    packages: try Amount.of(balance.facing(side).packages - balance.on(side).packages),
  }
}

// Anywhere but on a tally, a new line is the first of its cargo, or of its cargo in that wagon.
fn first_line(side: Side, subject: Subject, inquiry: Inquiry) -> Draft? {
  claim if result is some(draft) { is_whole(draft.route) }

  if not subject.comparison.is_full or subject.comparison.part != :line { return none }
  if inquiry.ledger.balance(subject).on(side).rows > 0 { return none }
  draft = try draft_on(side, subject, inquiry)
  match draft.route.kind {
    :invoice | :packing_list => draft
    :old_note | :new_note if subject.comparison.wagon is not none => draft
    else => none
  }
}

// A subject of one comparison gives a tally line one of its wagons. The other is any that could
// take the line in the `other` comparison.
fn tally_lines(
  settled: Comparison,
  other: Comparison,
  subjects: [Subject],
  inquiry: Inquiry,
) -> List<Draft> {
  proved require (settled, other) is (:old_to_tally, :tally_to_new) | (:tally_to_new, :old_to_tally)
  claim every draft in result { is_whole(draft.route) }

  unknown: Reference = if other == :old_to_tally { :old_wagon } else { :new_wagon }
  side: Side = if settled.earlier == :tally { :earlier } else { :later }
  var partial = Map<Subject, Draft>(), needs = Needs {}
  for subject in subjects {
    invariant every _, begun in partial { is_begun(begun.route, side, settled) }

    if subject.comparison != settled { continue }
    draft = draft_on(side, subject, inquiry) else continue
    needs.add(cargo_in(other, subject), draft.packages)
    partial[subject] = draft
  }

  vacancies = Vacancies(:tally, unknown, needs, inquiry, _ => true)
  var drafts = List<Draft>()
  for subject, begun in partial {
    amounts = amounts_to_tally(side, subject, inquiry)
    for wagon in vacancies.texts(cargo_in(other, subject), amounts) {
      var draft = begun
      if unknown == :old_wagon {
        draft.route.old_wagon = wagon
      } else {
        draft.route.new_wagon = wagon
      }

      prove is_whole(draft.route)
      drafts.push(draft)
    }
  }

  drafts
}

// Returns what a tally line could have, to make the subject agree without harming its cargo's
// totals.
fn amounts_to_tally(side: Side, subject: Subject, inquiry: Inquiry) -> Area {
  ledger = inquiry.ledger
  tolerance = inquiry.tolerance
  var amounts = margin_of(side, ledger.balance(subject), subject.comparison, tolerance).agreeing
  amounts.grams = amounts.grams.overlap(Span { low: 0, high: max_amount })
  for total in Comparison.all.filter(comparison => comparison.wagon is none) {
    tallies = total.side_for(:tally) else continue
    balance = ledger.balance(cargo_in(total, subject))
    amounts = amounts.overlap(margin_of(tallies, balance, total, tolerance).safe)
  }

  amounts
}

fn cargo_in(comparison: Comparison, subject: Subject) -> Subject {
  Subject { ..subject, comparison, wagon: "" }
}
