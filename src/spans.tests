fn sounded_at(offsets: [Offset], limit: GapLimit) -> Spans {
  sounded(Profile(offsets.map(offset => Point { offset, height: 0 })), limit)
}

fn Spans.ends(self) -> List<(Offset, Offset)> { @all.map(span => (span.from, span.to)) }

test "points may be exactly the limit apart, and no more" {
  expect sounded_at([0, 10, 20], 10).ends() == [(0, 20)]
  expect sounded_at([0, 10, 20.001, 25], 10).ends() == [(0, 10), (20.001, 25)]
}

test "a vertical step doesn't break a span, and covers nothing by itself" {
  expect sounded_at([0, 5, 5, 10], 10).ends() == [(0, 10)]
  expect sounded_at([0, 50, 50, 100], 10).ends() == []
}

test "two sections share the offsets that both cover" {
  left = sounded_at([0, 10, 30, 40, 50], 10)
  expect left.shared_with(sounded_at([5, 35], 30)).ends() == [(5, 10), (30, 35)]
  expect left.shared_with(sounded_at([10, 30], 30)).ends() == []
  expect left.shared_with(Spans.empty()).ends() == []
  expect left.shared_with(left) == left
}

test "what's missing is at the edges and in the holes" {
  covered = sounded_at([0, 10, 30, 40], 10)
  expect covered.missing_from(Span { from: -5, to: 50 }).ends() == [(-5, 0), (10, 30), (40, 50)]
  expect covered.missing_from(Span { from: 5, to: 20 }).ends() == [(10, 20)]
  expect covered.missing_from(Span { from: 0, to: 10 }).ends() == []
}
