// Lemmas on runs of late calls.
part of restrictions

// In a sorted list, the dates of a run are next to each other. Where dates tie, the last ends it.
proof fn run_is_adjacent(missed: [Date], at: Int, rule: RestrictionRule) {
  require missed.is_sorted(), 0 <= at < missed.size

  spec first = at + 1 - rule.late_calls

  claim if first >= 0 and is_in_span(missed[first], missed[at], rule) {
    ends_a_run(missed[at], missed, rule)
  } by {
    span_has_at_least(missed, missed[at], first, at + 1, rule)
  }

  claim if first >= 0
      and not is_in_span(missed[first], missed[at], rule)
      and missed.get(at + 1) != missed[at] {
    not ends_a_run(missed[at], missed, rule)
  } by {
    span_has_at_most(missed, missed[at], first + 1, at + 1, rule)
  }

  claim every i in 0..=at {
    if first < 0 and missed.get(at + 1) != missed[i] { not ends_a_run(missed[i], missed, rule) }
  } by {
    span_has_at_most(missed, missed[i], 0, at + 1, rule)
  }
}

proof fn span_has_at_least(missed: [Date], last: Date, from: Int, to: Int, rule: RestrictionRule) {
  claim if 0 <= from <= to <= missed.size
      and every i in from..to { is_in_span(missed[i], last, rule) } {
    missed.count(due => is_in_span(due, last, rule)) >= to - from
  }
}

proof fn span_has_at_most(missed: [Date], last: Date, from: Int, to: Int, rule: RestrictionRule) {
  claim if 0 <= from <= to <= missed.size and every i, due in missed {
    if is_in_span(due, last, rule) { from <= i < to }
  } {
    missed.count(due => is_in_span(due, last, rule)) <= to - from
  }
}
