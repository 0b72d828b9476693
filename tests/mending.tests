// Makes a correction of any kind on the papers themselves, as a declarant would.

import /src/actions { Action, Strike }
import /src/papers { Entry, Papers, Place, WagonNote }
import ./typing { Value, retype }

// A correction, with one value chosen from its range.
pub type Mend = retype(Entry, Value) | strike(Strike)

// Returns the mend that takes the action's own suggestion.
pub fn as_mend(action: Action) -> Mend {
  match action {
    :retype(typed) => match typed.change {
      :number(change) => :retype(typed.entry, :number(change.to))
      :text(change) => :retype(typed.entry, :text(change.to))
    }
    :strike(strike) => :strike(strike)
  }
}

pub fn mended(papers: Papers, mend: Mend) -> Papers {
  var changed = copy papers
  match mend {
    :retype(entry, value) => _ = retype(edit changed, entry, value)
    :strike(strike) => reenter(edit changed, strike.place, :not_at_all)
  }

  changed
}

pub type Entered = not_at_all | twice

// Takes a line, a seal or a document out, or repeats it at the end of its list.
pub fn reenter(edit papers: Papers, place: Place, times: Entered) {
  Place { kind, document, part, index } = place
  match (kind, part) {
    (:invoice, :heading) => enter(edit papers.invoices, document, times)
    (:invoice, _) => enter(edit papers.invoices[document].lines, index, times)
    (:packing_list, :heading) => enter(edit papers.packing_lists, document, times)
    (:packing_list, _) => enter(edit papers.packing_lists[document].lines, index, times)
    (:old_note, _) => enter_on_notes(edit papers.old_notes, place, times)
    (:tally, :heading) => enter(edit papers.tallies, document, times)
    (:tally, :line) => enter(edit papers.tallies[document].lines, index, times)
    (:tally, :old_seal) => enter(edit papers.tallies[document].old_seals, index, times)
    (:tally, :new_seal) => enter(edit papers.tallies[document].new_seals, index, times)
    (:new_note, _) => enter_on_notes(edit papers.new_notes, place, times)
  }
}

fn enter_on_notes(edit notes: List<WagonNote>, place: Place, times: Entered) {
  match place.part {
    :heading => enter(edit notes, place.document, times)
    :line => enter(edit notes[place.document].lines, place.index, times)
    :old_seal | :new_seal => enter(edit notes[place.document].seals, place.index, times)
  }
}

fn enter<T: Copy>(edit list: List<T>, at: Size, times: Entered) {
  match times {
    :not_at_all => _ = list.remove(at)
    :twice => list.push(list[at])
  }
}
