part of corrections

proof fn best_keeps_the_match(at: Int, score: Int, best: [Correction], found: [Correction]) {
  require are_best_of(best, found), is_matched(at, score, found)
  decreases max((1 << 56) - score, 0)
  claim is_matched(at, score, best)

  if is_matched(at, score + 1, found) { best_keeps_the_match(at, score + 1, best, found) }
}

proof fn fix_is_judged_fairly(fix: Fix, explained: [Int], best: [Correction], found: [Correction]) {
  require are_best_of(best, found)
  require every each in found {
    if shows(each, fix) { each.explains == explained }
  }

  require every at in explained {
    is_matched(at, explained.size, found)
      and (is_shown(fix, found) or is_matched(at, explained.size + 1, found))
  }

  claim is_judged_fairly(fix, explained, best)

  prove every at: Int, score: Int {
    if is_matched(at, score, found) { is_matched(at, score, best) }
  } by {
    best_keeps_the_match(at, score, best, found)
  }
}

proof fn ranking_is_fair(
  best: [Correction],
  found: [Correction],
  retypings: [Correction],
  rows: [Row],
  mismatches: [Mismatch],
  tolerance: Tolerance,
) {
  require are_best_retypings(retypings, rows, mismatches, tolerance), are_best_of(best, found)
  require every each in retypings { found.has(each) }
  require every each in found { is_safe(each, rows, mismatches, tolerance) }
  claim competes_fairly(best, rows, mismatches, tolerance)

  prove every fix: Fix, each: Correction {
    if found.has(each) and shows(each, fix) {
      is_safe_fix(fix, rows, tolerance)
        and each.explains == explained_by(fix, rows, mismatches, tolerance)
    }
  }

  prove every fix: Fix {
    if is_safe_fix(fix, rows, tolerance) {
      is_judged_fairly(fix, explained_by(fix, rows, mismatches, tolerance), best)
    }
  } by {
    explained = explained_by(fix, rows, mismatches, tolerance)
    explains_what_it_clears(fix, rows, mismatches, tolerance)
    prove every at in explained {
      is_matched(at, explained.size, found)
        and (is_shown(fix, found) or is_matched(at, explained.size + 1, found))
    } by {
      best_does_as_well(fix, at, retypings, rows, mismatches, tolerance)
    }

    fix_is_judged_fairly(fix, explained, best, found)
  }
}
