// A person's nights, as a list.
import fields
import time
import server/backend { Now, User }
import ../share/night_clock { NightClock }
import ../share/spans { Minute, Span }
import ../share/steps { Status }
import ../share/terms { Money }
import ./access
import ./account
import ./agreement
import ./clocks
import ./dated_night { DatedNight }
import ./earnings
import ./marks
import ./state { database, State }

// What's needed to draw a night small. It closes at noon on the day after its date.
pub data Outline { closes: Minute, work: List<Span>, blocks: List<Span> }

pub data NightRow {
  person_id: Text,
  person: Text,
  date: time.Date,
  outline: Outline,
  callouts: Int,
  paid_minutes: Int,
  amount: Money,
  status: Status,
  is_outdated: Bool,  // It's accepted, and would now come to another total.
}

pub NightRow is fields.Fields

// `clock` is that of the night that's under way, or none until there's an agreement.
pub data NightList {
  person_id: Text,
  person: Text,
  is_disabled: Bool,
  supervisor: Text?,
  currency: Text,
  clock: NightClock?,
  rows: List<NightRow>,
}

export query mine(user: User, now: Now) -> NightList { list_of(user, user.id, now) }

export query of_person(user: User, now: Now, person_id: Text) -> NightList {
  list_of(user, person_id, now)
}

fn list_of(user: User, person_id: Str, now: Moment) -> NightList {
  db = database.state()
  clock = agreement.team_zone(db).map(team_zone => clocks.current(team_zone, now))
  NightList {
    person_id,
    person: account.name_of(db, person_id),
    is_disabled: access.is_disabled(database.members(), person_id),
    supervisor: account.supervisor_name(db, person_id),
    currency: agreement.currency(db),
    clock: if db.agreed_terms.size() > 0 { clock } else { none },
    rows: rows_of(db, person_id, access.nights_of(db, user, person_id)),
  }
}

// Takes all of a person's nights, since one's blocks can depend on another's.
pub fn rows_of(
  db: State,
  person_id: Str,
  nights: [DatedNight],
  only: Status? = none,
) -> List<NightRow> {
  marked = marks.would_now_be(db, nights, dated => is_listed(dated, only))
  var rows = List<NightRow>()
  for i, blocks in earnings.blocks_by_night(nights) {
    dated = nights[i]
    if not is_listed(dated, only) { continue }
    priced = earnings.pay_for(dated, blocks, agreement.holidays_from(db, dated.clock.date))
    rows.push(NightRow {
      person_id,
      person: account.name_of(db, person_id),
      date: dated.clock.date,
      outline: Outline { closes: dated.clock.closes(), work: dated.saved.callout_work(), blocks },
      callouts: dated.saved.callouts.size,
      paid_minutes: spans.total_minutes(blocks),
      amount: priced.parts.amount(),
      status: dated.saved.status,
      is_outdated: marked.has(dated.clock.date),
    })
  }

  rows
}

fn is_listed(dated: DatedNight, only: Status?) -> Bool {
  only is none or only == dated.saved.status
}
