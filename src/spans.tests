test "spans that tie stay in the file's order, however many there are" {
  var spans = Spans.new()
  for at in 0..1000 {
    // Every span is at the same time, so only its number of edges tells it from the others.
    spans.note(:mask, 5, is_latch_full: false)
    for edge in 0..at % 3 + 2 { spans.note(:edge, 5, is_latch_full: edge > 0) }
    for _ in 0..at {
      spans.note(:service, 5, is_latch_full: false)
      spans.note(:edge, 5, is_latch_full: false)
    }

    spans.note(:unmask, 5, is_latch_full: false)
  }

  order = spans.ranked(5).map(span => (-span.losses.count, span.edges))
  expect order.size == 1000 and order.is_sorted()
}
