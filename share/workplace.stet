// Where the team works.
import json { Json }

pub type Currency = Text
  where it.size == 3 and it.bytes.all(letter => letter is 'A'..='Z'),
    "Enter three capital letters, such as GBP."

// `zone` is a name such as "Europe/London".
pub data Workplace { zone: Text, currency: Currency }

pub Workplace is Json  // Everyone may read all of it.
