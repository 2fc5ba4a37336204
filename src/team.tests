// The team that most scenes start with. A scene begins on Monday 2027-03-01, just after 09:00.
import calls { ExportCall, Seen }
import test_tabs { css }
import time
import server/scenarios { TestClient, checkpoint, move_clock, wait }
import ../share/entries { Note }
import ../share/steps { Step }
import ../share/terms { Terms }
import ./account { signed_in }
import ./agreement { agree, correct_terms }
import ./board
import ./breakdown { described }
import ./callouts
import ./claims
import ./clocks { entry }
import ./main { play }
import ./payroll
import ./people { id_of, invited }
import ./sheet { Sheet }

pub const friday = time.Date { year: 2027, month: 2, day: 26 }
pub const saturday = time.Date { year: 2027, month: 2, day: 27 }
pub const last_night = time.Date { year: 2027, month: 2, day: 28 }

// Sue supervises Ann at first, and the admin supervises Sue.
pub data Team {
  admin: TestClient,
  ann: TestClient,
  ann_id: Text,
  sue: TestClient,
  sue_id: Text,
  successor: Successor? = none,  // if Ann has been handed over
  is_ann_disabled: Bool = false,
}

pub data Successor { name: Text, client: TestClient }

pub fn with_team(scene: fn(Team)) { play(() => scene(new_team())) }

// The team has these terms in place of the usual ones.
pub fn with_terms(agreed: Terms, scene: fn(Team)) {
  with_team(it => {
    correct_terms(it.admin, agreed)
    scene(it)
  })
}

// Last night can't be accepted before noon, so this scene begins just after that.
pub fn with_team_at_noon(scene: fn(Team)) {
  with_team(it => {
    wait(3h)
    scene(it)
  })
}

pub fn new_team() -> Team {
  (admin, (ann, ann_id), (sue, sue_id)) =
    (signed_in("admin"), invited("ann"), invited("sue", :supervisor))
  agree(admin)
  assign(admin, ann_id, sue_id)
  Team { admin, ann, ann_id, sue, sue_id }
}

// Sets the server's clock, and not a page's. Everyone signs in again, since sessions run out.
pub fn Team.at(self, when: Str) -> Team {
  moment = time.parse(when) else panic("that isn't a time")
  move_clock(Duration.from_ms(moment.ms() - checkpoint().at))
  Team {
    ..self,
    admin: signed_in("admin"),
    ann: signed_in("ann"),
    sue: signed_in("sue"),
    successor: @successor.map(it => Successor { name: it.name, client: signed_in(it.name) }),
  }
}

// Lets time pass until then, so that a page's clock agrees.
pub fn Team.on_reaching(self, when: Str) -> Team {
  moment = time.parse(when) else panic("that isn't a time")
  wait(Duration.from_ms(moment.ms() - checkpoint().at))
  @at(when)
}

pub fn assign(admin: TestClient, person_id: Str, supervisor_id: Text?) {
  before = admin.send(Server.people.list()).first_where(it => it.id == person_id)?.supervisor_id
  admin.send(Server.people.set_supervisor(person_id, Seen.of(before), supervisor_id))
}

// Makes this person Ann's supervisor, who then decides on her nights.
pub fn Team.with_ann_handed_to(self, name: Str) -> Team {
  assign(@admin, @ann_id, id_of(@admin, name))
  Team { ..self, successor: Successor { name, client: signed_in(name) } }
}

pub fn Team.supervisor(self) -> TestClient { @successor?.client else @sue }

// Ann enters a callout.
pub fn Team.call_out(self, start: Str, end: Str, date: time.Date = last_night) {
  @ann.send(Server.callouts.add(date, entry(start, end)))
}

pub fn Team.with_ann_disabled(self, is_disabled: Bool = true) -> Team {
  @admin.send(Server.people.set_disabled(@ann_id, is_disabled))
  Team {
    ..self,
    ann: if is_disabled { @ann } else { signed_in("ann") },
    is_ann_disabled: is_disabled,
  }
}

// Ann's sheet, as she sees it, or as her supervisor does while she's disabled.
pub fn Team.sheet(self, date: time.Date = last_night) -> Sheet {
  reader = if @is_ann_disabled { @supervisor() } else { @ann }
  reader.send(Server.sheet.of_night(@ann_id, date))
}

pub fn Team.address(self, date: time.Date = last_night) -> Text { "/nights/{@ann_id}/{date}" }

// The call for a step on Ann's night, as that stands now.
pub fn Team.step_call(
  self,
  step: Step,
  date: time.Date = last_night,
  note: Note = "A reason",
) -> ExportCall<()> {
  Server.claims.take_step(@ann_id, date, step, Seen.of(@sheet(date).standing), note)
}

pub fn Team.taker_of(self, step: Step) -> TestClient {
  if step is :send | :take_back { @ann } else { @supervisor() }
}

pub fn Team.step(self, step: Step, date: time.Date = last_night) {
  @taker_of(step).send(@step_call(step, date))
}

pub fn Team.send_and_accept(self, date: time.Date) {
  @step(:send, date)
  @step(:accept, date)
}

// Takes a step on the night of someone other than Ann.
pub fn take_step_for(person_id: Str, taker: TestClient, step: Step, date: time.Date) {
  standing = taker.send(Server.sheet.of_night(person_id, date)).standing
  taker.send(Server.claims.take_step(person_id, date, step, Seen.of(standing), "A reason"))
}

// ## What they're shown

// The amounts in Sue's payroll for this month.
pub fn Team.paid(self) -> List<Text> {
  @sue.send(Server.payroll.of_month(none))?.entries.map(line => Text("{line.amount}")) else []
}

// Describes the parts of Ann's night, and then its total.
pub fn pay_of(it: Team, date: time.Date) -> List<Text> {
  standing = it.sheet(date).standing
  described(standing.breakdown.parts) + [Text("{standing.amount}")]
}

// Checks that Ann and her supervisor are both told this total, or that neither is told of any.
pub fn expect_would_now_be(it: Team, date: time.Date, total: Text?) {
  pays = it.sheet(date).standing.amount
  for (reader, list) in [(copy it.ann, Text("/")), (it.supervisor(), "/review/{it.ann_id}")] {
    tab = reader.open_tab(list)
    expect tab.count(css("tbody .outdated")) == if total is none { 0 } else { 1 }
    tab.visit(it.address(date))
    expect tab.texts(css(".figure"))[0] == "£{pays}"
    expect tab.texts(css(".outdated")).first() == total.map(amount => {
      "Worked out afresh with the nights around it, this night would now be {amount}. It still pays the £{pays} that was accepted, and only reopening corrects it. A night next to it may need reopening too."
    })
  }
}

// Describes each person who's resting late, on this reader's board.
pub fn times_shown(client: TestClient) -> List<Text> {
  team = client.send(Server.board.current()) else panic("there's an agreement")
  team.colleagues.filter_map(it => {
    due = try it.due_back
    "{it.name} {due.clock.label_with_day(due.minute)}"
  })
}
