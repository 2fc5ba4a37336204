// What the team has agreed about pay and rest.
import json { Json }
import time

pub type Money = Decimal(2)

pub type HourlyRate = Money where 0 <= it <= 1_000_000, "Enter a rate from 0 to 1,000,000."
pub type BlockMinutes = Int where 1 <= it <= 720, "Enter from 1 to 720 minutes."
pub type RestHours = Decimal(2) where 1 <= it <= 24, "Enter from 1 to 24 hours."

// The kinds of hourly rate. Their order settles ties, and is that of payroll's columns.
pub table RateKind | label: Str {
  ordinary         | "Ordinary"
  late             | "Late"
  saturday         | "Saturday"
  sunday           | "Sunday"
  holiday          | "Holiday"
}

// The late hours include `start` and not `end`, and span midnight if `end` is the earlier.
pub data Late { rate: HourlyRate, start: time.TimeOfDay, end: time.TimeOfDay }
  where start.hour != end.hour or start.minute != end.minute,
    "Late hours have to start and end at different times."

pub data Terms {
  minimum_minutes: BlockMinutes = 120,
  hourly_rate: HourlyRate,  // the ordinary one
  late: Late? = none,
  saturday_rate: HourlyRate? = none,
  sunday_rate: HourlyRate? = none,
  holiday_rate: HourlyRate? = none,
  rest_hours: RestHours = 11,
  // Whether a full rest still counts if a callout comes after it.
  earlier_rest_counts: Bool = false,
  usual_start: time.TimeOfDay = time.TimeOfDay { hour: 8, minute: 0, second: 0, ms: 0 },
  // Whether weekends and holidays are days off, on which nobody is due back.
  has_days_off: Bool = false,
}
  where (late?.rate else hourly_rate) >= hourly_rate
      and (saturday_rate else hourly_rate) >= hourly_rate
      and (sunday_rate else hourly_rate) >= hourly_rate
      and (holiday_rate else hourly_rate) >= hourly_rate,
    "A late, Saturday, Sunday or holiday rate can't be below the hourly rate."

pub Terms is Json  // Everyone may read all of the terms.

// Returns none if no rate of that kind was agreed.
pub fn Terms.rate_of(self, kind: RateKind) -> HourlyRate? {
  match kind {
    :ordinary => @hourly_rate
    :late => @late?.rate
    :saturday => @saturday_rate
    :sunday => @sunday_rate
    :holiday => @holiday_rate
  }
}

// This rounds up, so that nobody gets less rest than was agreed.
pub fn Terms.rest_minutes(self) -> Int {
  claim 0 <= result * 100 - @rest_hours.units * 60 < 100

  (@rest_hours.units * 60).ceil_div(100)
}

expect Terms { hourly_rate: 30, rest_hours: 10.5 }.rest_minutes() == 630
