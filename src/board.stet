// When each person is due back, which is all that colleagues see of one another's nights.
import time
import server/backend { Now, User }
import server/private_rows
import ../share/night_clock { NightClock }
import ../share/spans { Minute }
import ./access
import ./account
import ./agreement
import ./calendar { Calendar }
import ./clocks
import ./recoveries
import ./state { database, State }

// Days off can put this beyond the reach of today's clock, so it has its own.
pub data DueBack { minute: Minute, clock: NightClock }

// `due_back` is none unless they're starting late.
pub data Colleague { key id: Text, name: Text, due_back: DueBack? }
pub data Board { colleagues: List<Colleague> }

// Returns none until the team has a time zone.
export query current(_user: User, now: Now) -> Board? {
  db = database.state()
  days = try agreement.team_calendar(db)
  active = database.members().list().items.filter(member => not (member.disabled or member.invited))
  colleagues = active.map(member => Colleague {
    id: member.id,
    name: account.name_of(db, member.id),
    due_back: late_start(db, days, member.id, now)
      .map(minute => DueBack { minute, clock: clocks.around(days.team_zone, minute) }),
  })

  Board { colleagues: colleagues.sorted_by(colleague => colleague.name) }
}

// This is the one fact about a person's nights that any colleague may have. A night's work and
// rest are over within five days of its date, unless a later night's work starts the rest again.
fn late_start(db: State, days: Calendar, person_id: Str, now: Moment) -> Minute? {
  recent = db.nights.all().under(person_id).from((person_id, time.date(now - 24h * 5)))
  nights = access.nights_at(db, private_rows.read_as(person_id), recent.map(row => row.key().1))
  recoveries.late_start(nights, days, spans.minute_of(now))
}
