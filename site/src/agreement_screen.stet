// The terms that nights are worked out by.
import ../../share/words
import ../../src/account
import ../../src/agreement { Period }
import ./layout { Stat }
import ./shell { Shell }
import ./terms_forms { NewTermsDialog }

view Home() at "/" in Shell { <a href="/agreement">"Read the agreement"</a> }

view AgreementScreen() at "/agreement" in Shell {
  live me = await Server.account.me()
  live periods = await Server.agreement.periods()
  var is_adding = false

  <title>"The agreement"</title>
  <header>
    <hgroup>
      <h1>"The agreement"</h1>
      <p>"Each night uses the terms for its date, and keeps them once it's accepted."</p>
    </hgroup>
    if @me.is_admin {
      <button class="primary" on.click={@is_adding = true}>"Add terms"</button>
    }
  </header>
  if @periods.is_empty() { <p class="empty">"No terms have been set yet."</p> }
  for period in @periods { <PeriodCard period={period}/> }
  if @is_adding { <NewTermsDialog on.close={@is_adding = false}/> }
}

view PeriodCard(period: Period) {
  live terms = period.terms

  <article class="card stack period">
    <h2>"From {words.day_and_year(period.first_night)}"</h2>
    <dl class="stats">
      <Stat
        label="Minimum block"
        figure={words.length(@terms.minimum_minutes)}
        detail="However short the call"
      />
      <Stat label="Hourly rate" figure="{@terms.hourly_rate}" detail="For all paid time"/>
      <Stat
        label="Unbroken rest"
        figure={words.length(@terms.rest_minutes())}
        detail={
          if @terms.earlier_rest_counts {
            "A full rest before a call counts"
          } else {
            "Starts again after every call"
          }
        }
      />
      <Stat
        label="Usual start"
        figure={words.clock_time(@terms.usual_start)}
        detail="Nobody is due back earlier"
      />
    </dl>
  </article>
}
