// Who is resting, and when they're due back.
import avatar { Avatar }
import icons { Icon }
import ../../share/spans { Minute }
import ../../share/words
import ../../src/board { Board, Colleague, DueBack }
import ./shell { Shell }
import ./ticker

view BoardScreen() at "/due-back" in Shell {
  live team = await Server.board.current()

  <title>"Due back"</title>
  <header>
    <hgroup>
      <h1>"Due back"</h1>
      <p>"Everyone sees these times, but not the callouts or the pay behind them."</p>
    </hgroup>
  </header>
  if @team is some(team) {
    <Colleagues team={team}/>
  } else {
    <p class="empty">"An admin hasn't set up the agreement yet."</p>
  }
}

view Colleagues(team: Board) {
  live resting = team.colleagues.filter(it => is_resting(it, ticker.minute))
  live others = team.colleagues.filter(it => not is_resting(it, ticker.minute))

  if @resting.is_empty() {
    <div class="empty"><Icon name={icons.sunrise}/><p>"Nobody is resting late."</p></div>
  } else {
    <h2>"Resting"</h2>
    <div class="tiles">
      for colleague in @resting.sorted_by(it => it.due_back?.minute else 0) {
        due_back = colleague.due_back else continue
        <RestCard title={colleague.name} due_back={due_back}/>
      }
    </div>
  }
  if not @others.is_empty() { <h2>"Back, or due at the usual time"</h2> }
  <div class="tiles">
    for colleague in @others {
      <div class="card tile"><Avatar name={colleague.name}/><strong>{colleague.name}</strong></div>
    }
  </div>
}

fn is_resting(colleague: Colleague, now: Minute) -> Bool {
  colleague.due_back is some(due_back) and due_back.minute > now
}

// Shows a person the time that their colleagues are given.
pub view OwnRest(team: Board, person_id: Str) {
  me = team.colleagues.first_where(it => it.id == person_id) else return

  if is_resting(me, ticker.minute) and me.due_back is some(due_back) {
    <RestCard title="Get some rest. You're due back at" due_back={due_back}/>
  }
}

view RestCard(title: Str, due_back: DueBack) {
  (minute, clock) = (due_back.minute, due_back.clock)

  <div class="rest-card">
    <div>
      <p>{title}</p>
      <p class="time">{clock.label(minute)}</p>
      <p>"{words.day(clock.date_at(minute))}, in {words.length(minute - ticker.minute)}"</p>
    </div>
    <Icon class="moon" name={icons.moon_star}/>
  </div>
}
