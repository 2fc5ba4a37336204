import test_tabs { open_tab }
import server/scenarios { TestClient, anonymous, checkpoint }
import ./account { mailed_code, signed_in }
import ./main { play }
import ./people
import ./reset
import ./roles { Role }
import ./team { assign }

// Returns someone who has been invited and has joined, and their account's id.
pub fn invited(name: Str, role: Role = :member, inviter: Str = "admin") -> (TestClient, Text) {
  (staff, since) = (signed_in(inviter), checkpoint())
  staff.send(Server.people.invite(name, "{name}@example.com", role))
  anonymous().send(Server.reset.set_password(mailed_code(name, since), "a-password"))
  (signed_in(name), id_of(staff, name))
}

pub fn id_of(staff: TestClient, name: Str) -> Text {
  listed(staff, name)?.id else panic("not listed")
}

test "an admin invites a supervisor, demotes them, and disables them" with scenarios, test_tabs {
  play(() => {
    (office, since) = (signed_in("admin").open_tab("/account"), checkpoint())
    office.click("People")
    office.click("Invite someone")
    office.type("Their name", "ann")
    office.type("Their email", "ann@example.com")
    office.type("Their role", "supervisor")
    office.click("Invite")
    anonymous().send(Server.reset.set_password(mailed_code("ann", since), "a-password"))

    ann = signed_in("ann")
    expect ann.send(Server.people.list()).size == 2
    office.click("Change ann@example.com")
    office.click("Make member")
    expect ann.send(Server.people.list()) fails e and e.kind is :forbidden
    office.click("Change ann@example.com")
    office.click("Disable")
    expect ann.send(Server.people.list()) fails e and e.kind is :signed_out
  })
}

test "a supervisor can't give a role, or change their equals or an admin" with scenarios {
  play(() => {
    ((ann, _), _) = (invited("ann", :supervisor), invited("bo", :supervisor))
    inviting = Server.people.invite("cy", "cy@example.com", :supervisor)
    expect ann.send(inviting) fails e and e.kind is :forbidden
    for person in ann.send(Server.people.list()) {
      expect ann.send(Server.people.set_disabled(person.id, true)) fails e and e.kind is :forbidden
    }
  })
}

test "an admin can disable another, even the first, but not themselves" with scenarios {
  play(() => {
    ((ann, ann_id), first) = (invited("ann", :admin), signed_in("admin"))
    ann.send(Server.people.set_disabled(id_of(ann, "admin"), true))
    expect first.send(Server.people.list()) fails e and e.kind is :signed_out
    expect ann.send(Server.people.set_disabled(ann_id, true)) fails e and e.kind is :forbidden
  })
}

fn supervisors_listed(admin: TestClient) -> List<Text> {
  admin.send(Server.people.list()).map(person => "{person.name}: {person.supervisor}").sorted()
}

test "a person is supervised by their inviter, and then by whoever an admin chooses"
    with scenarios, test_tabs {
  play(() => {
    (admin, _, (_, sue_id)) = (signed_in("admin"), invited("ann"), invited("sue", :supervisor))
    expect supervisors_listed(admin) == ["Admin: ", "ann: Admin", "sue: Admin"]
    tab = admin.open_tab("/people")
    tab.click("Change ann@example.com")
    tab.click("Choose their supervisor")
    tab.type("Their supervisor", "sue (sue@example.com)")
    tab.click("Save")
    expect supervisors_listed(admin) == ["Admin: ", "ann: sue", "sue: Admin"]

    admin.send(
      each(Server.people.set_role(sue_id, :member), Server.people.set_disabled(sue_id, true))
    )
    expect supervisors_listed(admin) == ["Admin: ", "ann: ", "sue: Admin"]
  })
}

test "only an admin chooses a supervisor, who has to be one, and someone else" with scenarios {
  play(() => {
    (admin, (_, ann_id), (sue, sue_id)) =
      (signed_in("admin"), invited("ann"), invited("sue", :supervisor))
    seen = Seen.of(some(id_of(admin, "admin")))
    expect sue.send(Server.people.set_supervisor(ann_id, seen, sue_id)) fails e
      and e.kind is :forbidden
    expect admin.send(Server.people.set_supervisor(sue_id, seen, sue_id)) fails e
      and e.message == "Nobody can be their own supervisor."
    expect admin.send(Server.people.set_supervisor(sue_id, seen, ann_id)) fails e
      and e.message == "That person isn't a supervisor."
  })
}

test "a supervisor who is invited again as a member leaves their people with none" with scenarios {
  play(() => {
    (admin, (_, ann_id)) = (signed_in("admin"), invited("ann"))
    admin.send(Server.people.invite("sue", "sue@example.com", :supervisor))
    assign(admin, ann_id, id_of(admin, "sue"))
    admin.send(Server.people.invite("sue", "sue@example.com", :member))
    expect supervisors_listed(admin) == ["Admin: ", "ann: ", "sue: Admin"]
  })
}

type AccountChange = invite(Role) | set_role(Role) | set_disabled(Bool) | withdraw

test "whatever is done to an account, it supervises people only while it may" (
  changes: [AccountChange; 6],
) with scenarios {
  play(() => {
    (admin, (_, ann_id)) = (signed_in("admin"), invited("ann"))
    admin.send(Server.people.invite("sue", "sue@example.com", :supervisor))
    for change in changes {
      sue = listed(admin, "sue")
      sue_id = sue?.id else ""
      if sue?.may_supervise == true { assign(admin, ann_id, sue_id) }
      reply = admin.post_call(match change {
        :invite(role) => Server.people.invite("sue", "sue@example.com", role)
        :set_role(role) => Server.people.set_role(sue_id, role)
        :set_disabled(is_disabled) => Server.people.set_disabled(sue_id, is_disabled)
        :withdraw => Server.people.withdraw(sue_id)
      })

      expect reply.status() < 500
      still_may = sue?.may_supervise == true and listed(admin, "sue")?.may_supervise == true
      expect listed(admin, "ann")?.supervisor_id == if still_may { some(sue_id) } else { none }
    }
  })
}

fn listed(staff: TestClient, name: Str) -> Person? {
  staff.send(Server.people.list()).first_where(it => it.email == "{name}@example.com")
}

test "a supervisor can't take over someone whom another has invited" with scenarios, test_tabs {
  play(() => {
    (admin, (sue, _), (sam, _)) =
      (signed_in("admin"), invited("sue", :supervisor), invited("sam", :supervisor))
    inviting = Server.people.invite("cy", "cy@example.com", :member)
    sue.send(inviting)
    call = each(Server.people.withdraw(id_of(admin, "cy")), inviting)
    expect sam.send(call) fails e and e.kind is :forbidden
    for (staff, is_offered) in [(copy sam, false), (copy sue, true), (copy admin, true)] {
      expect offers(staff, "cy").has("Withdraw the invitation") == is_offered
    }

    expect each(sue, admin).send(call) succeeds
  })
}

// Returns what People offers to do to someone.
fn offers(staff: TestClient, name: Str) -> List<Text> {
  (tab, menu) = (staff.open_tab("/people"), "Change {name}@example.com")
  if tab.is_visible(menu) { tab.click(menu) }
  tab.texts(test_tabs.role(:menuitem))
}

fn can_sign_in(name: Str) -> Bool {
  anonymous().post_call(Server.account.sign_in("{name}@example.com", "a-password")).status() == 200
}

test "only their supervisor or an admin disables someone, and only an admin lets them back"
    with scenarios, test_tabs {
  play(() => {
    ((sue, _), (sam, _)) = (invited("sue", :supervisor), invited("sam", :supervisor))
    (admin, (_, bo_id)) = (signed_in("admin"), invited("bo", inviter: "sue"))
    expect sam.send(Server.people.set_disabled(bo_id, true)) fails e and e.kind is :forbidden
    expect offers(sam, "bo").is_empty() and can_sign_in("bo")

    expect offers(sue, "bo") == ["Disable"]
    sue.send(Server.people.set_disabled(bo_id, true))
    for staff in [sue, sam] {
      expect staff.send(Server.people.set_disabled(bo_id, false)) fails e and e.kind is :forbidden
      expect offers(staff, "bo").is_empty() and not can_sign_in("bo")
    }

    tab = admin.open_tab("/people")
    tab.click("Change bo@example.com")
    tab.click("Enable")
    expect can_sign_in("bo") and listed(admin, "bo")?.supervisor == "sue"
  })
}

test "a supervisor can't undo a disabling by withdrawing the invitation and sending another"
    with scenarios, test_tabs {
  play(() => {
    (admin, (sue, _)) = (signed_in("admin"), invited("sue", :supervisor))
    inviting = Server.people.invite("cy", "cy@example.com", :member)
    sue.send(inviting)
    admin.send(Server.people.set_disabled(id_of(admin, "cy"), true))
    withdrawing = Server.people.withdraw(id_of(admin, "cy"))
    for call in [copy withdrawing, inviting] { _ = sue.post_call(call) }
    expect listed(admin, "cy")?.is_disabled == true and offers(sue, "cy").is_empty()
    expect admin.send(withdrawing) succeeds
  })
}

// Sue invited Bo, who has joined, and Cy, who hasn't.
test "a withdrawal is refused for the first reason that applies" with scenarios {
  (needs_admin, not_theirs, has_joined) = (
    "Only an admin can let a disabled person back in.",
    "Only an admin or their supervisor can change that person's invitation.",
    "That account may be in use, so it can't be withdrawn.",
  )
  (caller, name, is_disabled, refusal) = each(
    ("sam", "cy", false, not_theirs),
    ("sam", "cy", true, needs_admin),
    ("sam", "bo", false, has_joined),
    ("sue", "cy", true, needs_admin),
    ("sue", "bo", true, needs_admin),
    ("admin", "bo", true, has_joined),
  )
  play(() => {
    (admin, (sue, _), _) =
      (signed_in("admin"), invited("sue", :supervisor), invited("sam", :supervisor))
    _ = invited("bo", inviter: "sue")
    sue.send(Server.people.invite("cy", "cy@example.com", :member))
    id = id_of(admin, name)
    admin.send(Server.people.set_disabled(id, is_disabled))
    expect signed_in(caller).send(Server.people.withdraw(id)) fails e and e.message == refusal
  })
}

// Sue supervises everyone else here. Cy hasn't joined, and Sam is a supervisor too.
test "each caller can disable and enable just whom they may, and is offered just that"
    with scenarios {
  set_time_limit(5m)
  play(() => {
    (admin, (_, sue_id), (_, sam_id)) =
      (signed_in("admin"), invited("sue", :supervisor), invited("sam", :supervisor))
    for name in ["ann", "bo"] { _ = invited(name, inviter: "sue") }
    signed_in("sue").send(Server.people.invite("cy", "cy@example.com", :member))
    assign(admin, sam_id, sue_id)

    for caller_name in ["sam", "ann", "sue", "admin"] {
      caller = signed_in(caller_name)
      for name in ["bo", "cy", "sam"] {
        if name == caller_name { continue }
        for (was_disabled, disabling) in [(false, true), (true, false)] {
          id = id_of(admin, name)
          admin.send(Server.people.set_disabled(id, was_disabled))
          may = caller_name == "admin" or (caller_name == "sue" and disabling and name != "sam")
          if caller_name != "ann" {
            offered = listed(caller, name) else panic("not listed")
            expect (offered.may_disable, offered.may_enable)
              == (may and disabling, may and not disabling)
          }

          status = caller.post_call(Server.people.set_disabled(id, disabling)).status()
          expect status == if may { 200 } else { 403 }
          expect listed(admin, name)?.is_disabled == if may { disabling } else { was_disabled }
        }
      }
    }
  })
}
