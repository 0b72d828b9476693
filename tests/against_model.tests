import random
import /rail_check { reconcile }
import /src/discrepancies { Discrepancy }
import ./model { Finding, findings }
import ./worlds { honest_papers, spoiled_papers }

type Tolerance = Int where 0 <= it <= 2

fn as_finding(found: Discrepancy) -> Finding {
  (earlier, later) = match found.problem {
    :packages => (found.earlier.packages, found.later.packages)
    :weight => (found.earlier.grams, found.later.grams)
    :unlinked | :seal => (found.earlier.places.size, found.later.places.size)
  }

  gap = (earlier - later).abs()
  Finding { subject: found.subject, problem: found.problem, earlier, later, gap }
}

test "papers that agree raise no alarm" (seed: u32) {
  var rng = random.new(seed)
  expect reconcile(honest_papers(edit rng), 0).discrepancies == []
}

test "the discrepancies are the model's" (seed: u32, tolerance: Tolerance) {
  var rng = random.new(seed)
  for _ in 0..10 {
    papers = spoiled_papers(edit rng)
    found = reconcile(papers, tolerance).discrepancies.map(as_finding)
    expect found == findings(papers, tolerance)
  }
}
