import random
import ./rows { read_rows }
import /tests/discrepancy_model { findings, is_same_finding }
import /tests/typing { retyped }
import /tests/worlds { Scale, spoiled_papers, with_any_share }

// Each proposal is stored and tried, and most harmless texts clear nothing.
test "a text is proposed only if it would clear some mismatch" (seed: u32, scale: Scale) {
  var rng = random.new(seed)
  papers = spoiled_papers(edit rng, scale)
  tolerance = with_any_share(rng.below(scale.grams), edit rng)
  before = findings(papers, tolerance)
  rows = read_rows(papers)
  ledger = Ledger.of(rows)

  for proposal in propose_references(ledger, ledger.mismatches(tolerance), tolerance) {
    :reference(_, change) = proposal.retyping else panic("expected a text")
    entry = proposal.retyping.entry_in(rows[proposal.start])
    after = findings(retyped(papers, entry, :text(change.to)), tolerance)
    expect before.any(was => not after.any(now => is_same_finding(was, now)))
  }
}
