// Stores that scenes saved with earlier releases. Each is named for what its release didn't yet
// have.
import test_tabs { css }
import server/scenarios
import ./account { signed_in }
import ./clocks { day }
import ./main { play_on }
import ./screens { table_rows }
import ./supervisor_changes
import ./team { Team }

// This release paid a night through the claimant's present supervisor. Sue accepted Ann's night of
// 7 January at 09:30, before it was over, and Ann was then moved to Sam.
const before_own_payroll = embed "../test/old_stores/before_own_payroll/"

// Its one rate was £30. Ann's night of Saturday 14 November has 02:00–02:30, and Sue accepted,
// reopened and accepted it.
pub const before_higher_rates = embed "../test/old_stores/before_higher_rates/"

// Ann's nights of Friday 13 and Friday 20 November each have 03:00–03:05, Sue accepted the first,
// and Bo is a colleague.
pub const before_days_off = embed "../test/old_stores/before_days_off/"

pub fn with_old_store(saved: [(Str, [u8])], scene: fn(Team)) {
  paths = saved.map(file => Text("data/{file.0}"))
  files = List.filled_by(saved.size, i => (paths[i][..], saved[i].1))
  play_on(files, () => {
    // Every scene gives its mutations the same ids, so wait until the store forgets that one's.
    scenarios.wait(48h)
    (ann, sue, me) = (signed_in("ann"), signed_in("sue"), Server.account.me())
    (ann_id, sue_id) = (ann.send(me).id, sue.send(me).id)
    scene(Team { admin: signed_in("admin"), ann, ann_id, sue, sue_id })
  })
}

test "what an earlier release saved is kept, and paid by whoever accepted it"
    with scenarios, test_tabs {
  with_old_store(before_own_payroll, it => {
    expect it.sheet(day("2027-01-07")).standing.status is :accepted
    expect it.ann.send(Server.supervisor_changes.mine()).is_empty()
    expect table_rows(it.sue.open_tab("/payroll?month=2027-01"), ".entries")
      == ["ann | Thu 7 Jan 2027 | Accepted Fri 8 Jan | 2 h | £60.00"]
    expect table_rows(signed_in("sam").open_tab("/payroll?month=2027-01")).is_empty()
  })
}

test "what was saved with one rate keeps its amounts" with scenarios, test_tabs {
  with_old_store(before_higher_rates, it => {
    expect table_rows(it.ann.open_tab("/")) == ["Sat 14 Nov 2026 | 1 | 2 h | £60.00 | Accepted"]
    expect table_rows(it.sue.open_tab("/payroll?month=2026-11"), ".entries") == [
      "ann | Sat 14 Nov 2026 | Accepted Mon 16 Nov | 2 h | £60.00",
      "ann | Sat 14 Nov 2026 | Reopened Mon 16 Nov | -2 h | -£60.00",
      "ann | Sat 14 Nov 2026 | Accepted Mon 16 Nov | 2 h | £60.00",
    ]
  })
}

test "what was saved before days off keeps its due-back times and its pay"
    with scenarios, test_tabs {
  with_old_store(before_days_off, it => {
    for date in [day("2026-11-13"), day("2026-11-20")] {
      expect it.ann.open_tab(it.address(date)).texts(css(".figure"))
        == ["£60.00", "2 h", "Sat 14:05", "Sat 14:05"]
    }

    expect table_rows(it.sue.open_tab("/payroll?month=2026-11"), ".entries")
      == ["ann | Fri 13 Nov 2026 | Accepted Mon 23 Nov | 2 h | £60.00"]
  })
}
