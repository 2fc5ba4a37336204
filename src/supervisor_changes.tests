import calls { Edit, Seen }
import tasks
import test_tabs
import server/scenarios { TestClient, wait }
import ../share/workplace { Workplace }
import ./account { signed_in }
import ./agreement { agree }
import ./main { play }
import ./people { id_of, invited }
import ./screens { table_rows }
import ./team { assign, with_team }

fn list_on_screen(person: TestClient) -> List<Text> {
  tab = person.open_tab("/")
  tab.click("Changes of supervisor")
  table_rows(tab)
}

test "a person sees an admin who took them over, however briefly" with scenarios, test_tabs {
  play(() => {
    (admin, (sue, sue_id)) = (signed_in("admin"), invited("sue", :supervisor))
    agree(admin)
    ((ann, ann_id), (bo, _)) = (invited("ann", inviter: "sue"), invited("bo", inviter: "sue"))
    wait(10m)
    for id in [id_of(admin, "admin"), copy sue_id, copy sue_id] { assign(admin, ann_id, id) }
    wait(1h)
    admin.send(Server.people.set_role(sue_id, :member))

    expect list_on_screen(ann) == [
      "1 Mar 2027, 10:10 | Nobody | Admin",
      "1 Mar 2027, 09:10 | sue | Admin",
      "1 Mar 2027, 09:10 | Admin | Admin",
      "1 Mar 2027, 09:00 | sue | sue",
    ]
    expect list_on_screen(bo)
      == ["1 Mar 2027, 10:10 | Nobody | Admin", "1 Mar 2027, 09:00 | sue | sue"]
    expect list_on_screen(sue) == ["1 Mar 2027, 09:00 | Admin | Admin"]
    expect list_on_screen(admin).is_empty()
  })
}

fn list_of(person: TestClient) -> List<Text> {
  person.send(Server.supervisor_changes.mine()).map(row => "{row.supervisor}, by {row.by}")
}

test "losing a supervisor who is disabled or withdrawn is listed" with scenarios {
  with_team(it => {
    it.admin.send(Server.people.set_disabled(it.sue_id, true))
    it.admin.send(Server.people.set_disabled(it.sue_id, false))
    it.admin.send(Server.people.invite("cy", "cy@example.com", :supervisor))
    assign(it.admin, it.ann_id, id_of(it.admin, "cy"))
    it.admin.send(Server.people.withdraw(id_of(it.admin, "cy")))
    assign(it.admin, it.ann_id, none)
    expect list_of(it.ann) == [
      "Nobody, by Admin", "cy, by Admin", "Nobody, by Admin", "sue, by Admin", "Admin, by Admin",
    ]
  })
}

test "an admin can't hide by changing their name, before or afterward" with scenarios {
  with_team(it => {
    _ = it.admin.send(Server.account.rename(Edit.of("Admin", "sue")))
    assign(it.admin, it.ann_id, id_of(it.admin, "admin"))
    expect list_of(it.ann).last() == "Admin (now sue), by Admin (now sue)"
    _ = it.admin.send(Server.account.rename(Edit.of("sue", "Admin")))
    expect list_of(it.ann)[0] == "sue (now Admin), by sue (now Admin)"
  })
}

test "a change is timed by the team's clocks, or in UTC until there are any" with scenarios {
  play(() => {
    ((ann, _), admin) = (invited("ann"), signed_in("admin"))
    asking = Server.supervisor_changes.mine()
    expect ann.send(asking)[0].when == "1 Mar 2027, 09:00 UTC"
    tokyo = Workplace { zone: "Asia/Tokyo", currency: "JPY" }
    admin.send(Server.agreement.set_workplace(Seen.of(none), tokyo))
    expect ann.send(asking)[0].when == "1 Mar 2027, 18:00"
  })
}

test "of two admins who take someone over at once, the one who succeeds is listed" with scenarios {
  with_team(it => {
    admins = [(copy it.admin, id_of(it.admin, "admin")), invited("kim", :admin)]
    racers = admins.map(
      ((admin, id)) => admin.new_call(
        Server.people.set_supervisor(it.ann_id, Seen.of(some(copy it.sue_id)), id)
      )
    )
    simulate(only: [], () => {
      statuses = tasks.map_index(racers.size, i => racers[i].send().status())
      expect statuses.count(status => status == 200) == 1
      winner = if statuses[0] == 200 { "Admin" } else { "kim" }
      expect list_of(it.ann) == ["{winner}, by {winner}", "sue, by Admin", "Admin, by Admin"]
    })
  })
}
