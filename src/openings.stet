// Finds the neighbors that could take an entry's rows from one subject without harm.

part of references

// Those that are worth a look, from both indexes. One may be in both lists.
type Openings { short: [Destination], linked: Linked }

// A seal or a package fits only where one is lacking. Lines with no packages also fit wherever the
// cargo is linked, if they're light enough.
fn Openings.new(source: Source, headroom: Headroom, shortages: Shortages) -> Openings {
  short = shortages.near(source)
  if source.is_counted() {
    return Openings { short, linked: Linked { all: [], by_room: none } }
  }

  Openings { short, linked: headroom.near(source) }
}

fn Openings.count(self) -> Int { @short.size + @linked.all.size }

// Returns the text of each opening that suits the source, once.
fn open_texts(
  openings: Openings,
  source: Source,
  run: Run,
  ledger: Ledger,
  tolerance: Tolerance,
) -> List<Text> {
  spec rows = ledger.rows
  proved require is_entry(run, rows), is_source(source, run, rows)
  proved require openings.linked.is_indexed_for(source.side(), tolerance)
  claim every to: Text {
    if is_opening(to, openings, source, run, rows, tolerance) { result.has(to) }
  }

  roomy = openings.linked.with_room_for(source, proof_only(tolerance))
  var texts = Set.of(texts_that_suit(source, run, ledger, openings.short, tolerance))
  texts.extend(texts_that_suit(source, run, ledger, roomy, tolerance))

  prove every each in openings.linked.all {
    if is_safe_destination(each, source, run, rows, tolerance)
        and room_on(source.side(), each.balance, tolerance) >= source.grams() {
      texts.has(each.text)
    }
  }

  texts.into_list()
}

fn texts_that_suit(
  source: Source,
  run: Run,
  ledger: Ledger,
  destinations: [Destination],
  tolerance: Tolerance,
) -> List<Text> {
  spec rows = ledger.rows
  proved require is_entry(run, rows), is_source(source, run, rows)
  claim every each in destinations {
    if is_safe_destination(each, source, run, rows, tolerance) { result.has(each.text) }
  }

  var texts = List<Text>()
  for each in destinations {
    after = each.balance.plus(source.moved)
    if is_worse(source.rest.comparison, each.balance, after, tolerance) {
      proof worse_destination_is_unsafe(each, source, run, rows, after, tolerance)
    } else if each.text != ledger.rows[run.start].text(run.reference) {
      texts.push(each.text)
    }
  }

  texts
}
