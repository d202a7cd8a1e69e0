// Where a dispatcher says which time zone the schedule is in.
import editing { Draft }
import locale
import text_search
import widgets/combobox
import widgets/toasts
import ../../src/firm_clock

pub view ZoneForm(zone: Text) {
  live names = Server.firm_clock.zone_names()
  var draft = Draft.of(zone)
  live matches = zones_like(@names else [], @draft.text())
  var device_zone = locale.zone_name()

  <form
    class="row zone-form"
    edits={edit @draft}
    key={1}
    on.submit={
      await Server.firm_clock.set_zone(form)
      toasts.show("The time zone has been saved.", kind: :success)
    }
  >
    <div>
      <combobox.Combobox
        aria-label="Time zone"
        text={@draft.text()}
        options={@matches}
        mode={:auto_highlight}
        no_options="Try the nearest big city."
        on.input={@draft.set(value)}
        on.pick={@draft.set(value)}
      >
        view row(name) { "{name}" }
      </combobox.Combobox>
    </div>
    <button>"Save time zone"</button>
    if @device_zone is some(here) and here != @draft.text() and (@names else []).has(here) {
      <button type="button" class="link" on.click={@draft.set(here)}>"Use {here}"</button>
    }
  </form>
}

// A zone's name has underscores where a city's has spaces.
fn zones_like(names: [Text], typed: Str) -> List<Text> {
  var found = names.filter(name => text_search.contains(name, typed.replace(" ", "_")))
  found.truncate(12)
  found
}
