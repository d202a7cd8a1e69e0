// Where a dispatcher says which time zone the schedule is in.
import editing { Draft }
import locale
import widgets/toasts
import ../../src/firm_clock

pub view ZoneForm(zone: Text) {
  live names = Server.firm_clock.zone_names()
  var draft = Draft.of(zone)
  var device_zone = locale.zone_name()

  <form
    class="row"
    edits={edit @draft}
    key={1}
    on.submit={
      await Server.firm_clock.set_zone(form)
      toasts.show("The time zone has been saved.", kind: :success)
    }
  >
    <select aria-label="Time zone" value={edit @draft}>
      for name in @names else [zone] { <option value={name}>{name}</option> }
    </select>
    <button>"Save time zone"</button>
    if @device_zone is some(here) and here != @draft.text() and (@names else []).has(here) {
      <button type="button" class="link" on.click={@draft.set(here)}>"Use {here}"</button>
    }
  </form>
}
