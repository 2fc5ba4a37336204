// Takes three nights through any mix of callouts and steps. The callouts cluster around noon, where
// one night's pay can run into the next.
import calls { Seen }
import server/scenarios
import ../share/entries { Entry }
import ../share/steps { Step }
import ./callouts
import ./clocks { at, day }
import ./payroll
import ./sheet { Sheet }
import ./team { Team, with_team }

const dates = [day("2027-02-20"), day("2027-02-21"), day("2027-02-22")]

type WhichNight = Int where 0 <= it < 3
type Quarters = Int where 1 <= it <= 12
type Deed = call_out(start: Quarters, length: Quarters) | remove | settle | step(Step)
type Move { night: WhichNight, deed: Deed }

fn make(it: Team, move: Move) {
  date = dates[move.night]
  match move.deed {
    :call_out(start, length) => {
      begins = at("10:15").plus(15m * start)
      it.ann.send(Server.callouts.add(date, Entry {
        start: begins,
        end: begins.plus(15m * length),
      }))
    }
    :remove => {
      line = it.sheet(date).lines.first() else return
      it.ann.send(Server.callouts.remove(date, line.id, Seen.of(line.entry)))
    }
    :settle => it.send_and_accept(date)
    :step(step) => it.step(step, date)
  }
}

fn expect_fair_pay(sheets: [Sheet]) {
  blocks = sheets.flat_map(it => it.standing.blocks)
  for i in 1..blocks.size { expect blocks[i - 1].to <= blocks[i].from }
  for one in sheets {
    expect one.lines.sum(line => line.paid_minutes) == spans.total_minutes(one.standing.blocks)
    for line in one.lines {
      for minute in line.work.from..line.work.to { expect blocks.any(block => block.has(minute)) }
    }
  }
}

test "every minute of work is paid just once, whatever is done in whatever order" (
  moves: [Move; 25],
) with scenarios {
  set_time_limit(10m)
  with_team(it => {
    for move in moves {
      make(it, move) catch refusal { expect refusal.kind is :invalid }
      expect_fair_pay(dates.map(date => it.sheet(date)))
    }

    accepted = dates.map(date => it.sheet(date).standing).filter(one => one.status is :accepted)
    to_pay = it.sue.send(Server.payroll.of_month(none))?.entries else []
    expect to_pay.sum(entry => entry.amount) == accepted.sum(one => one.amount)
  })
}
