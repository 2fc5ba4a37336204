// Everyone who has been able to see a person's claims.
import extra/data_table
import ../../src/supervisor_changes
import ./layout { BackLink }
import ./shell { Shell }

view SupervisorChangesScreen() at "/supervisors" in Shell {
  live changes = await Server.supervisor_changes.mine()
  live columns = [
    data_table.column("when", "When", sortable: false),
    data_table.column("supervisor", "Your supervisor from then", sortable: false),
    data_table.column("by", "Changed by", sortable: false),
  ]
  live table = data_table.table(@changes, change => "{change.number}", @columns)

  <title>"Changes of supervisor"</title>
  <BackLink href="/">"All my nights"</BackLink>
  <header>
    <hgroup>
      <h1>"Changes of supervisor"</h1>
      <p>
        "Your supervisor can see all of your claims. Only you see this list, and nobody can edit it."
      </p>
    </hgroup>
  </header>
  if @changes.is_empty() {
    <p class="empty">"No changes have been recorded."</p>
  } else {
    <data_table.Table table={@table} label="Changes of supervisor, newest first"/>
    if @changes.size > 10 { <data_table.Footer table={@table}/> }
  }
}
