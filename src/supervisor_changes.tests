import test_tabs
import server/scenarios { TestClient, wait }
import ./account { signed_in }
import ./agreement { agree }
import ./main { play }
import ./nights { table_rows }
import ./people { id_of, invited }
import ./team { assign }

fn list_on_screen(person: TestClient) -> List<Text> {
  tab = person.open_tab("/")
  tab.click("Changes of supervisor")
  table_rows(tab)
}

test "a person sees an admin who took them over, however briefly" with scenarios, test_tabs {
  play(() => {
    (admin, (sue, sue_id)) = (signed_in("admin"), invited("sue", :supervisor))
    agree(admin)
    ((ann, ann_id), (bo, _)) = (invited("ann", inviter: "sue"), invited("bo", inviter: "sue"))
    wait(10m)
    for id in [id_of(admin, "admin"), copy sue_id, copy sue_id] { assign(admin, ann_id, id) }
    wait(1h)
    admin.send(Server.people.set_role(sue_id, :member))

    expect list_on_screen(ann) == [
      "1 Mar 2027, 10:10 | Nobody | Admin",
      "1 Mar 2027, 09:10 | sue | Admin",
      "1 Mar 2027, 09:10 | Admin | Admin",
      "1 Mar 2027, 09:00 | sue | sue",
    ]
    expect list_on_screen(bo)
      == ["1 Mar 2027, 10:10 | Nobody | Admin", "1 Mar 2027, 09:00 | sue | sue"]
    expect list_on_screen(sue) == ["1 Mar 2027, 09:00 | Admin | Admin"]
    expect list_on_screen(admin).is_empty()
  })
}
