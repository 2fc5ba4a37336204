// The first screen, which has a person's own nights.
import icons { Icon }
import router
import time
import extra/data_table { FilterOption }
import widgets/menus
import ../../share/night_clock { NightClock }
import ../../share/steps { Status }
import ../../src/account
import ../../src/board
import ../../src/nights { NightList, NightRow }
import ./board_screen { OwnRest }
import ./claim_steps { status_label }
import ./layout { Field, Stat }
import ./money
import ./nights_table { NightsTable, night_columns }
import ./shell { Shell }
import ./ticker

view MyNights() at "/" in Shell {
  live me = await Server.account.me()
  live list = await Server.nights.mine()
  live team = await Server.board.current()

  <title>"My nights"</title>
  <header>
    <hgroup>
      <h1>"My nights"</h1>
      <p>
        <span>
          if @list.supervisor is some(name) {
            "Your claims go to {name}."
          } else {
            "You have no supervisor yet, so your claims will wait until an admin chooses one."
          }
        </span>
        " "
        <a href="/supervisors">"Changes of supervisor"</a>
      </p>
    </hgroup>
    if @list.clock is some(clock) { <NightPicker person_id={@list.person_id} clock={clock}/> }
  </header>
  if @team is some(team) { <OwnRest team={team} person_id={@me.id}/> }
  if @list.clock is none {
    <NoAgreement may_set_up={@me.is_admin}/>
  } else if @list.rows.is_empty() {
    <div class="empty">
      <Icon name={icons.moon_star}/>
      <p>
        "No broken nights so far. When you're called out, enter when each job started and ended."
      </p>
    </div>
  } else {
    <NightsWithTotals list={@list}/>
  }
}

view NoAgreement(may_set_up: Bool) {
  <div class="empty">
    <Icon name={icons.scroll_text}/>
    <p>"Nights can be entered once an admin has set the pay and the rest that you've agreed."</p>
    if may_set_up {
      <a class="button primary" href="/agreement">"Set up the agreement"</a>
    }
  </div>
}

// After noon, someone who has just woken wants the night before the one that's under way.
view NightPicker(person_id: Text, clock: NightClock) {
  live current = clock.night_at(ticker.minute)
  live hour = clock.time_at(ticker.minute).hour

  fn open_night(date: time.Date) { router.push("/nights/{person_id}/{date}") }

  <div class="row">
    <menus.Popover popup_label="Choose a night">
      view label() { "Another night" }
      <form on.submit={open_night(form)}>
        <Field label="The date of its evening" name="date" type="date" max="{@current}" required/>
        <button>"Open"</button>
      </form>
    </menus.Popover>
    if @hour >= 12 {
      <a class="button" href="/nights/{person_id}/{clock.night_before(ticker.minute)}">
        "Last night"
      </a>
    }
    <a class="button primary" href="/nights/{person_id}/{@current}">
      <Icon name={icons.plus}/>
      if 6 <= @hour < 12 { "Last night's callouts" } else { "Tonight's callouts" }
    </a>
  </div>
}

pub view NightsWithTotals(list: NightList) {
  live year = list.rows.map(row => row.date.year).max() else 0
  live statuses =
    Status.all.map(status => FilterOption { value: status.name, label: status_label(status) })
  live columns =
    night_columns() + [data_table.column("status", "Status", filter: true, options: @statuses)]

  <dl class="stats">
    <Total
      label="Still to send"
      rows={list.rows.filter(row => row.status.is_open() and row.callouts > 0)}
      currency={list.currency}
    />
    <Total
      label="Waiting for a decision"
      rows={list.rows.filter(row => row.status is :waiting)}
      currency={list.currency}
    />
    <Total
      label="Accepted for {@year}"
      rows={list.rows.filter(row => row.status is :accepted and row.date.year == @year)}
      currency={list.currency}
    />
  </dl>
  <NightsTable rows={list.rows} columns={@columns} sort="-date" currency={list.currency}/>
}

view Total(label: Str, rows: List<NightRow>, currency: Str) {
  <Stat
    label={label}
    figure={money.text(rows.sum(row => row.amount), currency)}
    detail={rows.size.with_noun("night", "nights")}
  />
}
