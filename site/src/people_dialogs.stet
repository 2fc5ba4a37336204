// Inviting someone, and choosing their supervisor.
import calls
import widgets/dialog
import ../../src/people { Person }
import ../../src/roles { Role }
import ./layout { Field, SaveOrCancel }

pub view InviteDialog(is_admin: Bool, on.close) {
  <dialog.Dialog aria-label="Invitation" on.close={on.close()}>
    <form
      on.submit={
        await Server.people.invite(form)
        on.close()
      }
    >
      <h2>"Invite someone"</h2>
      <p class="muted">"They'll be emailed a link, and you'll be their supervisor."</p>
      <Field label="Their name" name="name" required autocomplete="off"/>
      <Field label="Their email" name="email" type="email" required autocomplete="off"/>
      <label>
        "Their role"
        <select name="role">
          for role in Role.all.filter(it => is_admin or it is :member) key role {
            <option value={role}>{role.name}</option>
          }
        </select>
      </label>
      if is_admin {
        <p class="muted">"An admin can demote or disable any other admin, including you."</p>
      }
      <SaveOrCancel label="Invite" on.cancel={on.close()}/>
    </form>
  </dialog.Dialog>
}

pub view SupervisorDialog(person: Person, everyone: List<Person>, on.close) {
  live decision = calls.deciding_on(person.supervisor_id)
  live candidates = everyone.filter(it => it.id != person.id and it.may_supervise)

  <dialog.Dialog aria-label="Choose a supervisor" on.close={on.close()}>
    <form
      on.submit={
        await Server.people.set_supervisor(person.id, @decision.seen, form)
        on.close()
      }
    >
      <h2>"Who supervises {person.name}?"</h2>
      <p class="muted">"They'll see all of this person's claims, including earlier ones."</p>
      <label>
        "Their supervisor"
        <select name="supervisor_id" value={person.supervisor_id else ""}>
          <option value="">"Nobody"</option>
          for candidate in @candidates {
            <option value={candidate.id}>"{candidate.name} ({candidate.email})"</option>
          }
        </select>
      </label>
      <SaveOrCancel on.cancel={on.close()}/>
    </form>
  </dialog.Dialog>
}
