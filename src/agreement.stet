// The team's agreement, which everyone may read and an admin may change.
import calls { Edit, Seen }
import time
import tzdata
import zone { Zone }
import server/backend { User }
import ../share/holidays { Holiday }
import ../share/terms { Terms }
import ../share/workplace { Workplace }
import ./access
import ./calendar { Calendar }
import ./clocks
import ./dated_night { DatedNight }
import ./night { Night }
import ./state { State }

// These terms apply until the next period's first night.
pub data Period { key first_night: time.Date, terms: Terms }

// The latest period comes first.
pub data Agreement { workplace: Workplace?, periods: List<Period>, holidays: List<Holiday> }

export query current(_user: User, db: State) -> Agreement {
  latest_first = db.agreed_terms.all().reversed()
  periods = latest_first.map(row => Period { first_night: row.key(), terms: row.value() })
  listed = db.holidays.all().map(row => Holiday { date: row.key(), name: row.value() })
  Agreement { workplace: db.workplace, periods, holidays: listed }
}

export query time_zones(_user: User) -> List<Text> { tzdata.names() }

// allow(mass-assignment): an admin sets both fields.
export mutation set_workplace(
  user: User,
  edit db: State,
  seen: Seen<Workplace?>,
  chosen: Workplace,
) {
  access.check_may_change_agreement(user)
  seen.check_unchanged(db.workplace)
  if tzdata.load(chosen.zone) is none { fail calls.invalid("Choose a time zone from the list.") }

  if chosen != db.workplace and db.nights.size() > 0 {
    fail calls.invalid("These can't be changed now, since nights have been entered with them.")
  }

  db.workplace = chosen
}

// allow(mass-assignment): an admin sets all of the terms.
export mutation add_period(user: User, edit db: State, period: Period) {
  access.check_may_change_agreement(user)
  if db.agreed_terms.has(period.first_night) {
    fail calls.invalid("Other terms already begin on that night. Edit those instead.")
  }

  db.agreed_terms.insert(period.first_night, period.terms)
}

// allow(mass-assignment): an admin sets all of the terms.
export mutation change_terms(
  user: User,
  edit db: State,
  first_night: time.Date,
  change: Edit<Terms>,
) -> Terms {
  access.check_may_change_agreement(user)
  changed = change.over(saved_terms(db, first_night))
  db.agreed_terms.put(first_night, changed)
  changed
}

// allow(mass-assignment): what's sent is only compared.
export mutation remove_period(user: User, edit db: State, seen: Seen<Period>) {
  access.check_may_change_agreement(user)
  first_night = seen.value.first_night
  seen.check_unchanged(Period { first_night, terms: saved_terms(db, first_night) })
  if db.agreed_terms.all().before(first_night).count() == 0 {
    fail calls.invalid("The earliest terms can't be removed, since nights may depend on them.")
  }

  db.agreed_terms.remove(first_night)
}

// allow(mass-assignment): an admin sets both fields.
export mutation add_holiday(user: User, edit db: State, holiday: Holiday) {
  access.check_may_change_agreement(user)
  if db.holidays.has(holiday.date) {
    fail calls.invalid("There's already a holiday on that date.", field: "date")
  }

  db.holidays.insert(holiday.date, holiday.name)
}

// allow(mass-assignment): what's sent is only compared.
export mutation remove_holiday(user: User, edit db: State, seen: Seen<Holiday>) {
  access.check_may_change_agreement(user)
  date = seen.value.date
  name = db.holidays.get(date) else fail calls.not_found("That holiday has been removed.")
  seen.check_unchanged(Holiday { date, name })
  db.holidays.remove(date)
}

fn saved_terms(db: State, first_night: time.Date) -> Terms {
  db.agreed_terms.get(first_night) else fail calls.not_found("Those terms have been removed.")
}

pub fn team_zone(db: State) -> Zone? { tzdata.load((try db.workplace).zone) }

pub fn team_calendar(db: State) -> Calendar? {
  Calendar { team_zone: try team_zone(db), holidays: db.holidays }
}

pub fn is_over(db: State, date: time.Date, now: Moment) -> Bool {
  team_zone(db) is some(clocks_zone) and clocks.is_over(clocks_zone, date, now)
}

pub fn currency(db: State) -> Text { db.workplace?.currency else "" }

// Gives a night its clock and its terms, or returns none if it's from before the first terms.
pub fn apply_to(db: State, clocks_zone: Zone, date: time.Date, take saved: Night) -> DatedNight? {
  claim if result is some(dated) {
    dated.clock.date == date and identical(dated.saved, old saved)
  }

  agreed = saved.award?.terms else try terms_on(db, date)
  DatedNight { clock: clocks.for_night(clocks_zone, date), terms: agreed, saved }
}

pub fn terms_on(db: State, date: time.Date) -> Terms? {
  db.agreed_terms.all().through(date).reversed().limit(1).values().first()
}

// Returns the holidays that a night's pay could reach, and perhaps some later ones. A callout that
// begins just before the closing noon can run past the next midnight, which makes three dates.
pub fn holidays_from(db: State, date: time.Date) -> List<Holiday> {
  db.holidays.all().from(date).limit(3).map(row => Holiday { date: row.key(), name: row.value() })
}
