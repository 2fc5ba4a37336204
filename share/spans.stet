// Stretches of real time. They're counted in whole minutes since 1970, so a change of the clocks
// makes no difference to them.

pub type Minute = Int

pub fn minute_of(moment: Moment) -> Minute { moment.seconds().floor_div(60) }

// This includes the minute `from`, but not the minute `to`.
pub data Span { from: Minute, to: Minute } where from < to

pub fn Span.minutes(self) -> Int { @to - @from }

pub fn Span.has(self, minute: Minute) -> Bool { @from <= minute < @to }

pub fn total_minutes(spans: [Span]) -> Int { spans.sum(span => span.minutes()) }
