// One night's claim.
import icons { Icon }
import time
import ../../share/words
import ../../src/sheet { Sheet }
import ./callout_list { Callouts }
import ./claim_steps {
  DisabledNotice, History, OutdatedNotice, ReturnNotice, StatusBadge, StepButtons, TooEarlyNotice,
}
import ./layout { BackLink }
import ./night_drawing { NightDrawing }
import ./rate_workings { RateWorkings }
import ./shell { Shell }
import ./workings { Figures, PayWorkings, RestWorkings }

view SheetScreen(person_id: Text, date: time.Date) at "/nights/{person_id}/{date}" in Shell {
  live night = await Server.sheet.of_night(person_id, date)

  <title>"Night of {words.day(date)}"</title>
  if @night.is_own {
    <BackLink href="/">"All my nights"</BackLink>
  } else {
    <BackLink href="/review">"All that's waiting"</BackLink>
  }
  <header>
    <hgroup>
      <h1>"Night of {words.day_and_year(date)} " <StatusBadge status={@night.standing.status}/></h1>
      <Audience night={@night}/>
    </hgroup>
    <StepButtons person_id={person_id} night={@night}/>
  </header>
  if @night.is_disabled { <DisabledNotice person={@night.person}/> }
  <ReturnNotice night={@night}/>
  <TooEarlyNotice night={@night}/>
  <OutdatedNotice night={@night}/>
  if @night.recovery is some(recovery) {
    <NightDrawing night={@night} recovery={recovery}/>
    <Figures night={@night} recovery={recovery}/>
  }
  <div class="sheet-columns">
    <Callouts night={@night}/>
    <div class="stack">
      if not @night.standing.blocks.is_empty() { <RateWorkings night={@night}/> }
      <PayWorkings night={@night}/>
      <RestWorkings night={@night}/>
      if not @night.history.is_empty() { <History night={@night}/> }
    </div>
  </div>
}

view Audience(night: Sheet) {
  <p class="audience">
    <Icon name={icons.lock}/>
    if not night.is_own {
      <span><strong>{night.person}</strong>"'s claim, which only the two of you see"</span>
    } else if night.supervisor is some(name) {
      "Only you and {name} see this claim"
    } else {
      "Only you see this claim, until an admin gives you a supervisor"
    }
  </p>
}
