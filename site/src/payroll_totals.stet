// Adds up a month's payroll, by person and by kind of rate.
import fields
import ../../share/parts { Part, Parts }
import ../../share/terms { Money, RateKind }
import ../../src/payroll { PayEntry }

pub data PersonTotal { id: Text, person: Text, minutes: Int, amount: Money }
pub data KindTotal { id: Text, person: Text, kind: RateKind, minutes: Int, amount: Money }

pub PersonTotal is fields.Fields
pub KindTotal is fields.Fields

pub data Totals { by_person: List<PersonTotal>, by_kind: List<KindTotal> }

data Earner { id: Text, name: Text, parts: Parts = Parts {} }

pub fn of(entries: [PayEntry]) -> Totals {
  var by_id = Map<Text, Earner>()
  for entry in entries {
    edit earner =
      by_id.get_or_insert(entry.person_id, Earner { id: entry.person_id, name: entry.person })
    earner.parts = earner.parts.plus(entry.parts)
  }

  earners = by_id.values()
  Totals { by_person: earners.map(total_of), by_kind: earners.flat_map(kinds_of) }
}

fn total_of(earner: Earner) -> PersonTotal {
  Earner { id, name, parts } = earner
  PersonTotal { id, person: name, minutes: parts.minutes(), amount: parts.amount() }
}

// A corrected rate can leave an amount with no minutes, and that's listed too.
fn kinds_of(earner: Earner) -> List<KindTotal> {
  RateKind.all.filter(kind => earner.parts.get(kind) != Part {}).map(kind => {
    Part { minutes, amount } = earner.parts.get(kind)
    KindTotal { id: "{earner.id} {kind.name}", person: earner.name, kind, minutes, amount }
  })
}
