fn span(from_x: Int, from_y: Int, to_x: Int, to_y: Int) -> Span {
  Span { from: Point { x: from_x, y: from_y }, to: Point { x: to_x, y: to_y } }
}

test "spans cross in open water, but not where one of them ends" {
  across = span(0, 2, 4, 2)
  expect across.crosses(span(2, 0, 2, 4)) and span(2, 0, 2, 4).crosses(across)
  expect not across.crosses(span(0, 0, 0, 4)) and not across.crosses(span(4, 2, 4, 4))
  expect not across.crosses(span(2, 0, 2, 2)) and not across.crosses(span(2, 3, 2, 5))
  expect not across.crosses(span(0, 3, 4, 3)) and not across.crosses(across)
}

test "a span is clear only if it's straight, and no island is in its way" {
  sites = [Point { x: 0, y: 0 }, Point { x: 2, y: 0 }, Point { x: 4, y: 0 }, Point { x: 2, y: 2 }]
  expect span(0, 0, 2, 0).is_clear(sites) and span(2, 0, 2, 2).is_clear(sites)
  expect not span(0, 0, 4, 0).is_clear(sites)
  expect not span(0, 0, 2, 2).is_clear(sites) and not span(0, 0, 0, 0).is_clear(sites)
}
