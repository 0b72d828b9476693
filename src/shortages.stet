// Finds the subjects where one side is short of something. Rows that arrive anywhere else clear
// nothing there.

part of references

// The neighbors that have too little on each side.
type Shortages { earlier: Neighbors, later: Neighbors }

fn find_shortages(ledger: Ledger, reference: Reference, tolerance: Tolerance) -> Shortages {
  claim are_shortages(result, ledger.rows, reference, tolerance)

  Shortages {
    earlier: find_short(:earlier, ledger, reference, tolerance),
    later: find_short(:later, ledger, reference, tolerance),
  }
}

fn find_short(side: Side, ledger: Ledger, reference: Reference, tolerance: Tolerance) -> Neighbors {
  claim lists_the_short(result, side, ledger.rows, reference, tolerance)

  var neighbors: Neighbors = Map()
  for subject, balance in ledger.balances {
    invariant every done, had in ledger.balances {
      if not _rest.has(done)
          and depends_on(done.comparison, reference)
          and fits(had)
          and is_short(side, done.comparison, had, tolerance) {
        is_listed(done, neighbors, ledger.rows, reference)
      }
    }

    proof sums_fit(balance, ledger.rows, subject)
    if depends_on(subject.comparison, reference)
        and is_short(side, subject.comparison, balance, tolerance) {
      text = text_in(subject, reference)
      neighbors.get_or_insert(blanked(subject, reference), []).push(Destination { text, balance })
    }
  }

  neighbors
}

// Returns the source's neighbors that are short on the side that its rows are on.
fn Shortages.near(self, source: Source) -> [Destination] {
  neighbors_of(if source.side() == :earlier { @earlier } else { @later }, source.rest)
}

// Returns the texts that would take the entry's rows to a subject where they clear a mismatch. It
// may leave out those that aren't openings. Returns none if the rows clear one just by leaving, so
// that any text would help.
fn texts_that_help(
  run: Run,
  moving: Ledger,
  ledger: Ledger,
  shortages: Shortages,
  openings: Openings,
  tolerance: Tolerance,
) -> Set<Text>? {
  spec rows = ledger.rows
  proved require is_entry(run, rows), moving.rows == rows[run.start..run.end]
  proved require are_shortages(shortages, rows, run.reference, tolerance)
  claim if result is some(found) {
    every to: Text {
      if is_useful_text(to, run, rows, tolerance) and has_text(openings, to) { found.has(to) }
    }
  }

  var texts = Set<Text>()
  for subject, moved in moving.balances {
    invariant every done: Subject, to: Text {
      if moving.balances.has(done)
          and not _rest.has(done)
          and helps_from(done, to, run, rows, tolerance)
          and has_text(openings, to) {
        texts.has(to)
      }
    }

    if not depends_on(subject.comparison, run.reference) { continue }
    proof sums_fit(moved, moving.rows, subject)
    before = ledger.balance(subject)
    proof rest_is_not_negative(rows, run.start, run.end, subject, :earlier)
    proof rest_is_not_negative(rows, run.start, run.end, subject, :later)
    if is_better(subject.comparison, before, before.minus(moved), tolerance) { return none }

    source = Source { rest: blanked(subject, run.reference), moved }
    short = shortages.near(source)

    // Every wagon's whole load is a neighbor of every other's, but few wagons have the same cargo.
    mended = if subject.comparison.is_whole_load and openings.count() < short.size {
      texts_that_mend(source, whole_loads_of(openings, source, ledger), tolerance)
    } else {
      texts_that_mend(source, short, tolerance)
    }

    prove every to: Text {
      if helps_from(subject, to, run, rows, tolerance) and has_text(openings, to) { mended.has(to) }
    } by {
      help_is_at_a_shortage(subject, before, source, to, run, rows, shortages, tolerance)
    }

    texts.extend(mended)
  }

  prove every to: Text, each: Mismatch {
    if is_safe_text(to, run, rows, tolerance)
        and has_text(openings, to)
        and clears(text_fix(run, rows, to), each, rows, tolerance) {
      texts.has(to)
    }
  } by {
    help_has_a_source(each, to, run, rows, tolerance)
  }

  texts
}

// Returns the whole load of each wagon that's an opening.
fn whole_loads_of(openings: Openings, source: Source, ledger: Ledger) -> List<Destination> {
  claim every wagon: Text {
    if has_text(openings, wagon) {
      any each in result {
        each.text == wagon and adds_up(each.balance, ledger.rows, Subject { ..source.rest, wagon })
      }
    }
  }

  (openings.short + openings.linked.all).map(each => {
    Destination { ..each, balance: ledger.balance(Subject { ..source.rest, wagon: each.text }) }
  })
}

fn texts_that_mend(
  source: Source,
  destinations: [Destination],
  tolerance: Tolerance,
) -> List<Text> {
  claim every each in destinations {
    if mends(source, each, tolerance) { result.has(each.text) }
  }

  destinations.filter(each => mends(source, each, tolerance)).map(each => each.text)
}

fn mends(source: Source, destination: Destination, tolerance: Tolerance) -> Bool {
  before = destination.balance
  is_better(source.rest.comparison, before, before.plus(source.moved), tolerance)
}
