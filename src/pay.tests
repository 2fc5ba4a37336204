fn paid(work: [(Int, Int)], unpaid: Unpaid = Unpaid {}) -> List<(Int, Int)> {
  blocks(work.map(((from, to)) => Span { from, to }), 120, unpaid).map(it => (it.from, it.to))
}

test "a call earns the minimum, or its own length if that's more" {
  expect paid([]).is_empty()
  expect paid([(0, 10)]) == [(0, 120)]
  expect paid([(0, 150)]) == [(0, 150)]
}

test "a call that begins within a block extends it only if it runs past its end" {
  expect paid([(0, 10), (100, 120)]) == [(0, 120)]
  expect paid([(0, 10), (119, 130)]) == [(0, 130)]
  expect paid([(0, 10), (100, 140), (130, 150)]) == [(0, 150)]
  expect paid([(0, 200), (50, 60)]) == [(0, 200)]
}

test "a call that begins as a block ends earns a new one" {
  expect paid([(0, 10), (120, 125)]) == [(0, 120), (120, 240)]
  expect paid([(0, 150), (150, 155)]) == [(0, 150), (150, 270)]
  expect paid([(80, 90), (90, 95)], Unpaid { from: 90 }) == [(90, 210)]
  expect paid([(80, 100), (100, 105)], Unpaid { from: 90 }) == [(90, 100), (100, 220)]
}

test "the order in which calls were entered makes no difference" {
  expect paid([(300, 310), (100, 130), (0, 10), (0, 5)]) == [(0, 130), (300, 420)]
}

test "a night pays nothing that its neighbors do" {
  expect paid([(10, 20)], Unpaid { from: 90 }).is_empty()
  expect paid([(80, 100)], Unpaid { from: 90 }) == [(90, 100)]
  expect paid([(0, 10)], Unpaid { to: 60 }) == [(0, 60)]
}

type Call { start: u8, extra_minutes: Int where 0 <= it < 40 }
type ShortMinimum = Int where 1 <= it <= 60

test "the blocks are those of a meter that's read each minute" (
  calls: List<Call>,
  minimum: ShortMinimum,
  left_over: u8,   // of the night before's block
  next_paid: u8?,  // when the pay of the night after begins
) {
  work = calls.map(call => Span { from: call.start, to: Int(call.start) + 1 + call.extra_minutes })
  unpaid = Unpaid { from: left_over, to: next_paid.map(minute => Int(minute)) else 400 }
  merged = blocks(work, minimum, unpaid)
  var minutes_left = unpaid.from
  for minute in 0..400 {
    starting = work.filter(job => job.from == minute)
    if minutes_left == 0 and not starting.is_empty() { minutes_left = minimum }
    for job in starting { minutes_left = max(minutes_left, job.to - minute) }
    is_owed = minutes_left > 0 and unpaid.from <= minute < unpaid.to
    expect merged.count(block => block.has(minute)) == if is_owed { 1 } else { 0 }
    minutes_left = max(minutes_left - 1, 0)
  }
}
