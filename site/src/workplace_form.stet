// The admin's form for the team's time zone and currency.
import calls
import locale
import text_search
import widgets/combobox { Option }
import ../../share/workplace { Workplace }
import ../../src/agreement
import ./layout { Field }

pub view WorkplaceForm(saved: Workplace?, on.save) {
  var search = ""
  live decision = calls.deciding_on(saved)
  live zones = Server.agreement.time_zones()
  live matches = @zones?.map(zone_option).filter(it => text_search.contains(it.label, @search))

  <form
    on.submit={
      await Server.agreement.set_workplace(@decision.seen, form)
      on.save()
    }
  >
    <h2>"Where does the team work?"</h2>
    <p class="muted">"These can't be changed once someone has entered a night."</p>
    <div class="field-pair">
      <div>
        <label>
          "Time zone"
          <combobox.SearchableSelect
            name="zone"
            options={@matches}
            initial={zone_option(saved?.zone else locale.zone_name() else "UTC")}
            mode={:auto_highlight}
            placeholder="Type a city"
            on.search={@search = value}
            required
          />
        </label>
      </div>
      <Field label="Currency" name="currency" value={saved?.currency else "GBP"} required/>
    </div>
    <footer><button class="primary">"Save"</button></footer>
  </form>
}

fn zone_option(zone: Text) -> Option { Option { value: zone, label: zone.replace("_", " ") } }
