// The team's holidays, each of which runs from midnight to midnight.
import fields
import json { Json }
import time

pub type HolidayName = Text
  where not it.is_blank() and it.char_count() <= 60, "Enter a name of 1 to 60 characters."

pub data Holiday { key date: time.Date, name: HolidayName }

pub Holiday is Json  // Everyone may read all of it.
pub Holiday is fields.Fields
