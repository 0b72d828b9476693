// Makes a correction of any kind on the papers themselves, as a declarant would.

import /src/actions { Action, NewLine, Retype, Strike, Swap }
import /src/papers { Entry, ItemLine, NoteLine, Papers, Place, TallyLine, WagonNote }
import ./swapping { make_swap }
import ./typing { Value, retype }

// A correction, with one value chosen from its range.
pub type Mend = retype(Entry, Value) | swap(Swap) | strike(Strike) | add(Place, TallyLine)

// Returns the mend that takes the action's own suggestion.
pub fn as_mend(action: Action) -> Mend {
  match action {
    :retype(typed) => match typed.change {
      :number(change) => :retype(typed.entry, :number(change.to))
      :text(change) => :retype(typed.entry, :text(change.to))
    }
    :swap(swap) => :swap(swap)
    :strike(strike) => :strike(strike)
    :add(NewLine { place, invoice, item, old_wagon, new_wagon, packages, grams, .. }) => {
      :add(place, TallyLine { invoice, item, old_wagon, new_wagon, packages, grams })
    }
  }
}

// Returns the mends at both ends of the action's range, if it has one.
pub fn ends_of(action: Action) -> List<Mend> {
  match (action, as_mend(action)) {
    (:retype(Retype { entry, change: :number(range) }), _) => {
      [range.lowest, range.highest].map(end => Mend.retype(entry, :number(end)))
    }
    (:add(range), :add(place, line)) => {
      [range.lowest, range.highest].map(grams => Mend.add(place, TallyLine { ..line, grams }))
    }
    (_, mend) => [mend]
  }
}

pub fn mended(papers: Papers, mend: Mend) -> Papers {
  var changed = copy papers
  match mend {
    :retype(entry, value) => _ = retype(edit changed, entry, value)
    :swap(swap) => make_swap(edit changed, swap)
    :strike(strike) => reenter(edit changed, strike.place, :not_at_all)
    :add(place, line) => add_line(edit changed, place, line)
  }

  changed
}

fn add_line(edit papers: Papers, place: Place, line: TallyLine) {
  TallyLine { invoice, item, packages, grams, .. } = line
  listed = ItemLine { item, packages, grams }
  noted = NoteLine { invoice, item, packages, grams }
  match place.kind {
    :invoice => papers.invoices[place.document].lines.push(listed)
    :packing_list => papers.packing_lists[place.document].lines.push(listed)
    :old_note => papers.old_notes[place.document].lines.push(noted)
    :tally => papers.tallies[place.document].lines.push(line)
    :new_note => papers.new_notes[place.document].lines.push(noted)
  }
}

pub type Entered = not_at_all | twice

// Takes a line, a seal or a document out, or repeats it at the end of its list.
pub fn reenter(edit papers: Papers, place: Place, times: Entered) {
  Place { kind, document, part, index } = place
  match (kind, part) {
    (:invoice, :heading) => enter(edit papers.invoices, document, times)
    (:invoice, _) => enter(edit papers.invoices[document].lines, index, times)
    (:packing_list, :heading) => enter(edit papers.packing_lists, document, times)
    (:packing_list, _) => enter(edit papers.packing_lists[document].lines, index, times)
    (:old_note, _) => enter_on_notes(edit papers.old_notes, place, times)
    (:tally, :heading) => enter(edit papers.tallies, document, times)
    (:tally, :line) => enter(edit papers.tallies[document].lines, index, times)
    (:tally, :old_seal) => enter(edit papers.tallies[document].old_seals, index, times)
    (:tally, :new_seal) => enter(edit papers.tallies[document].new_seals, index, times)
    (:new_note, _) => enter_on_notes(edit papers.new_notes, place, times)
  }
}

fn enter_on_notes(edit notes: List<WagonNote>, place: Place, times: Entered) {
  match place.part {
    :heading => enter(edit notes, place.document, times)
    :line => enter(edit notes[place.document].lines, place.index, times)
    :old_seal | :new_seal => enter(edit notes[place.document].seals, place.index, times)
  }
}

fn enter<T: Copy>(edit list: List<T>, at: Size, times: Entered) {
  match times {
    :not_at_all => _ = list.remove(at)
    :twice => list.push(list[at])
  }
}
