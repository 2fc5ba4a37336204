test "a night's pay is rounded once, and not for each block" {
  blocks: List<Span> = [Span { from: 0, to: 1 }, Span { from: 5, to: 6 }]
  expect Award(Terms { hourly_rate: 10, minimum_minutes: 1 }, blocks).amount == 0.33
}
