// Lemmas about spans alone.

part of spans

pub proof fn same_positions_make_same_runs(a: [Span], b: [Span]) {
  require are_apart(a), are_apart(b)

  claim if every position: Int { covers(a, position) == covers(b, position) } { a == b }

  if every position: Int { covers(a, position) == covers(b, position) } {
    if a.last() is some(last) { prove covers(a, last.end - 1) and covers(b, last.end - 1) }
    if b.last() is some(last) { prove covers(b, last.end - 1) and covers(a, last.end - 1) }
    if a.last() is some(x) and b.last() is some(y) {
      prove not covers(a, x.start - 1) and not covers(b, y.start - 1)
      same_positions_make_same_runs(a[..a.size - 1], b[..b.size - 1])
    }
  }
}

pub proof fn full_count_leaves_no_gap(parts: [Span], start: Int, end: Int) {
  require start <= end
  decreases end - start

  claim (range_list(start, end).count(position => covers(parts, position)) == end - start)
    == every position in start..end { covers(parts, position) }

  if start < end { full_count_leaves_no_gap(parts, start, end - 1) }
}
