import ./rates { london_tariff }

// For tests that have only the ordinary rate, so that the night's date makes no difference.
pub fn award_at(agreed: Terms, blocks: List<Span>) -> Award {
  Award(london_tariff("2027-02-28", agreed), blocks)
}

test "a night's pay is rounded once, and not for each block" {
  blocks: List<Span> = [Span { from: 0, to: 1 }, Span { from: 5, to: 6 }]
  expect award_at(Terms { hourly_rate: 10, minimum_minutes: 1 }, blocks).amount == 0.33
}
