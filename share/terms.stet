// What the team has agreed about pay and rest.
import json { Json }
import time

pub type Money = Decimal(2)

pub type HourlyRate = Money where 0 <= it <= 1_000_000, "Enter a rate from 0 to 1,000,000."
pub type BlockMinutes = Int where 1 <= it <= 720, "Enter from 1 to 720 minutes."
pub type RestHours = Decimal(2) where 1 <= it <= 24, "Enter from 1 to 24 hours."

pub data Terms {
  minimum_minutes: BlockMinutes = 120,
  hourly_rate: HourlyRate,
  rest_hours: RestHours = 11,
  // Whether a full rest still counts if a callout comes after it.
  earlier_rest_counts: Bool = false,
  usual_start: time.TimeOfDay = time.TimeOfDay { hour: 8, minute: 0, second: 0, ms: 0 },
}

pub Terms is Json  // Everyone may read all of the terms.

// This rounds up, so that nobody gets less rest than was agreed.
pub fn Terms.rest_minutes(self) -> Int {
  claim 0 <= result * 100 - @rest_hours.units * 60 < 100

  (@rest_hours.units * 60).ceil_div(100)
}

expect Terms { hourly_rate: 30, rest_hours: 10.5 }.rest_minutes() == 630
