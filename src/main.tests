// Scenes run the real main on a simulated network, disk and clock.
import test_tabs { css }
import server/scenarios
import ./account { signed_in }
import ./clocks { day }
import ./screens { table_rows }
import ./sheet
import ./supervisor_changes
import ./team { Team, new_team }  // so that stet eval has new_team

// Starts the server and runs a scene. Put any settings that the server needs here, as in "LIMIT=5".
pub fn play(scene: fn()) { play_on([], scene) }

// The server's disk starts with these files.
pub fn play_on(files: [(Str, [u8])], scene: fn()) {
  settings: [Str] = [
    "ADMIN_EMAIL=admin@example.com",
    "ADMIN_PASSWORD=a-password",
    "SMTP={scenarios.mail_relay_address("smtp")}",
    "MAIL_FROM=app@example.com",
    "SITE_URL=https://app.example",
  ]

  scenarios.run(main, settings: settings, files: files, scene)
}

// A scene saved these with the release that paid through the present supervisor. In it, Sue
// accepted Ann's night of 7 January at 09:30, before it was over, and Ann was then moved to Sam.
const journal_0: [u8] = embed "../test/earlier_data/state.0"
const journal_1: [u8] = embed "../test/earlier_data/state.1"
const journal_end: [u8] = embed "../test/earlier_data/state.end"

test "what an earlier release saved is kept, and paid by whoever accepted it"
    with scenarios, test_tabs {
  files: [(Str, [u8])] = [
    ("data/state.0", journal_0),
    ("data/state.1", journal_1),
    ("data/state.end", journal_end),
  ]
  play_on(files, () => {
    ann = signed_in("ann")
    its_sheet = Server.sheet.of_night(ann.send(Server.account.me()).id, day("2027-01-07"))
    expect ann.send(its_sheet).standing.status is :accepted
    expect ann.send(Server.supervisor_changes.mine()).is_empty()
    expect table_rows(signed_in("sue").open_tab("/payroll?month=2027-01"), ".entries")
      == ["ann | Thu 7 Jan 2027 | Accepted Fri 8 Jan | 2 h | £60.00"]
    expect table_rows(signed_in("sam").open_tab("/payroll?month=2027-01")).is_empty()
  })
}

// A scene saved these with the last release that had only one rate, which was £30. In it, Ann's
// night of Saturday 14 November has 02:00–02:30, and Sue accepted, reopened and accepted it.
const one_rate_0: [u8] = embed "../test/one_rate_data/state.0"
const one_rate_1: [u8] = embed "../test/one_rate_data/state.1"
const one_rate_end: [u8] = embed "../test/one_rate_data/state.end"

pub fn with_one_rate_data(scene: fn(Team)) {
  with_saved_team(one_rate_0, one_rate_1, one_rate_end, scene)
}

fn with_saved_team(first: [u8], second: [u8], end: [u8], scene: fn(Team)) {
  files: [(Str, [u8])] = [
    ("data/state.0", first),
    ("data/state.1", second),
    ("data/state.end", end),
  ]
  play_on(files, () => {
    // Every scene gives its mutations the same ids, so wait until the store forgets that one's.
    scenarios.wait(48h)
    (ann, sue, me) = (signed_in("ann"), signed_in("sue"), Server.account.me())
    (ann_id, sue_id) = (ann.send(me).id, sue.send(me).id)
    scene(Team { admin: signed_in("admin"), ann, ann_id, sue, sue_id })
  })
}

test "what was saved with one rate keeps its amounts" with scenarios, test_tabs {
  with_one_rate_data(it => {
    expect table_rows(it.ann.open_tab("/")) == ["Sat 14 Nov 2026 | 1 | 2 h | £60.00 | Accepted"]
    expect table_rows(it.sue.open_tab("/payroll?month=2026-11"), ".entries") == [
      "ann | Sat 14 Nov 2026 | Accepted Mon 16 Nov | 2 h | £60.00",
      "ann | Sat 14 Nov 2026 | Reopened Mon 16 Nov | -2 h | -£60.00",
      "ann | Sat 14 Nov 2026 | Accepted Mon 16 Nov | 2 h | £60.00",
    ]
  })
}

// A scene saved these with the last release that had no days off. In it, Ann's nights of Friday 13
// and Friday 20 November each have 03:00–03:05, Sue accepted the first, and Bo is a colleague.
const no_days_off_0: [u8] = embed "../test/no_days_off_data/state.0"
const no_days_off_1: [u8] = embed "../test/no_days_off_data/state.1"
const no_days_off_end: [u8] = embed "../test/no_days_off_data/state.end"

pub fn with_no_days_off_data(scene: fn(Team)) {
  with_saved_team(no_days_off_0, no_days_off_1, no_days_off_end, scene)
}

test "what was saved before days off keeps its due-back times and its pay"
    with scenarios, test_tabs {
  with_no_days_off_data(it => {
    for date in [day("2026-11-13"), day("2026-11-20")] {
      expect it.ann.open_tab(it.address(date)).texts(css(".figure"))
        == ["£60.00", "2 h", "Sat 14:05", "Sat 14:05"]
    }

    expect table_rows(it.sue.open_tab("/payroll?month=2026-11"), ".entries")
      == ["ann | Fri 13 Nov 2026 | Accepted Mon 23 Nov | 2 h | £60.00"]
  })
}
