// A supervisor's queue of claims, and each of their people's nights.
import avatar { Avatar }
import icons { Icon }
import extra/data_table
import ../../src/nights
import ../../src/review { Supervised }
import ./claim_steps { DisabledNotice }
import ./layout { BackLink }
import ./money
import ./nights_screen { NightsWithTotals }
import ./nights_table { NightsTable, night_columns }
import ./shell { Shell }

view ReviewScreen() at "/review" in Shell {
  live queue = await Server.review.queue()
  live total = money.text(@queue.waiting.sum(row => row.amount), @queue.currency)
  live columns = [data_table.column("person", "Person")] + night_columns()

  <title>"Review"</title>
  <header>
    <hgroup>
      <h1>"Review"</h1>
      <p>"Open a night to accept or return it. The oldest comes first."</p>
    </hgroup>
  </header>
  if @queue.waiting.is_empty() {
    <div class="empty"><Icon name={icons.check_check}/><p>"Nothing is waiting for you."</p></div>
  } else {
    <h2>"{@queue.waiting.size.with_noun("night", "nights")} waiting, for {@total}"</h2>
    <NightsTable rows={@queue.waiting} columns={@columns} sort="date" currency={@queue.currency}/>
  }
  <h2>"People you supervise"</h2>
  if @queue.people.is_empty() {
    <p class="muted">
      "Nobody yet. You supervise those whom you invite, or whom an admin gives you."
    </p>
  }
  <div class="tiles">
    for person in @queue.people { <PersonTile person={person}/> }
  </div>
}

view PersonTile(person: Supervised) {
  <a
    class="card tile"
    href="/review/{person.id}"
    aria-label="{person.name}'s nights{if person.is_disabled { " (disabled)" } else { "" }}"
  >
    <Avatar name={person.name}/>
    <span>
      <strong>{person.name}</strong>
      if person.is_disabled { " " <span class="badge danger">"Disabled"</span> }
      <small class="muted">{person.nights.with_noun("night", "nights")}</small>
    </span>
  </a>
}

view TheirNights(person_id: Text) at "/review/{person_id}" in Shell {
  live list = await Server.nights.of_person(person_id)

  <title>"{@list.person}'s nights"</title>
  <BackLink href="/review">"Review"</BackLink>
  <header><h1>"{@list.person}'s nights"</h1></header>
  if @list.is_disabled { <DisabledNotice person={@list.person}/> }
  if @list.rows.is_empty() {
    <p class="empty">"{@list.person} hasn't entered a night yet."</p>
  } else {
    <NightsWithTotals list={@list}/>
  }
}
