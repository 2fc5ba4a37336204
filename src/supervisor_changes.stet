// A person's own list of who has supervised them.
import fields
import zone
import server/backend { User }
import ./agreement
import ./state { Named, State }

const pattern = "%-d %b %Y, %H:%M"

// `when` is in the team's time zone, once it has one. The first change is number 1.
pub data ChangeRow { number: Int, when: Text, supervisor: Text, by: Text }

pub ChangeRow is fields.Fields

// The newest comes first.
export query mine(user: User, db: State) -> List<ChangeRow> {
  team_zone = agreement.team_zone(db)
  var rows = List<ChangeRow>()
  for i, change in reverse db.own_supervisor_changes(user) {
    rows.push(ChangeRow {
      number: i + 1,
      when: team_zone?.format(pattern, change.at) else zone.format("{pattern} UTC", change.at),
      supervisor: change.supervisor.map(it => label(db, it)) else "Nobody",
      by: label(db, change.by),
    })
  }

  rows
}

// Anyone can change their name, so either name alone would let them pass for someone else.
fn label(db: State, then: Named) -> Text {
  name = db.names.get(then.id) else return then.name
  if name == then.name { name } else { "{then.name} (now {name})" }
}
