import tasks
import server/scenarios { kill, start }
import ./clocks { day, entry }
import ./team { last_night, with_team }

test "clustered callouts are merged, and each line has its share of the pay" with scenarios {
  with_team(it => {
    it.call_out("01:30", "02:05")
    it.call_out("23:40", "00:10")
    it.call_out("00:30", "00:45")
    it.call_out("04:00", "04:10")
    expect it.sheet().lines.map(line => (line.opens_block, line.paid_minutes))
      == [(true, 120), (false, 0), (false, 25), (true, 120)]
    expect it.sheet().standing.amount == 132.50
  })
}

test "a callout is refused if it's a repeat, isn't over, or is outside the agreement"
    with scenarios {
  with_team(it => {
    it.call_out("08:30", "09:00")
    expect it.call_out("08:30", "09:00") fails e and e.message.contains("already entered")
    expect it.call_out("08:30", "09:10") fails e and e.message.contains("It isn't Mon 09:10 yet.")
    for date in ["2027-03-01", "9999-12-31"] {
      expect it.call_out("22:00", "23:00", day(date)) fails e and e.message.contains("hasn't begun")
    }

    for date in ["2025-12-31", "0000-01-01"] {
      expect it.call_out("22:00", "23:00", day(date)) fails e and e.message.contains("has no terms")
    }
  })
}

test "a screen that's behind can't overwrite or remove a corrected callout" with scenarios {
  with_team(it => {
    first = entry("02:00", "02:30")
    it.ann.send(Server.callouts.add(last_night, first))
    _ = it.ann.send(Server.callouts.change(last_night, 1, Edit.of(first, entry("02:00", "05:00"))))
    stale_edit = Server.callouts.change(last_night, 1, Edit.of(first, entry("02:00", "02:40")))
    expect it.ann.send(stale_edit) fails _
    expect it.ann.send(Server.callouts.remove(last_night, 1, Seen.of(first))) fails e
      and e.code == "changed_elsewhere"
    expect it.sheet().standing.amount == 90
  })
}

test "callouts that are sent all at once are all kept, up to the limit" with scenarios {
  with_team(it => {
    replies = tasks.map_index(52, i => {
      it.ann.post_call(Server.callouts.add(last_night, entry("02:{i.zero_pad(2)}", "03:00")))
    })

    expect replies.count(reply => reply.contains("at most 50 callouts")) == 2
    expect it.sheet().lines.size == 50 and it.sheet().standing.amount == 60
  })
}

test "a callout outlasts a crash, and isn't added again by a retry" with scenarios {
  with_team(it => {
    same_call = it.ann.with_header("idempotency-key", "k1")
    same_call.send(Server.callouts.add(last_night, entry("02:00", "02:30")))
    kill()
    start([])
    same_call.send(Server.callouts.add(last_night, entry("02:00", "02:30")))
    expect it.sheet().lines.size == 1
  })
}
