// Where a dispatcher keeps the districts, and the drive times between them.
import editing { Draft }
import widgets/dialog
import ../../src/districts { District }
import ../../src/drives
import ../../src/firm_clock
import ./drive_chart { DriveChart }
import ./layout { Field, Shell }
import ./zone_form { ZoneForm }

view DistrictsScreen() at "/districts" in Shell {
  live chart = await Server.drives.chart()
  live zone = await Server.firm_clock.zone()

  <title>"Districts"</title>
  <header>
    <hgroup>
      <h1>"Districts"</h1>
      <p>
        "Enter each drive once, and it counts both ways. The diagonal is a drive within one district."
      </p>
    </hgroup>
    <NewDistrictForm/>
  </header>
  if @chart.rows.is_empty() {
    <p class="empty">
      "Add the parts of town that you cover, including the one that your shop is in."
    </p>
  } else {
    <DriveChart rows={@chart.rows}/>
  }
  if @chart.missing_count > 0 {
    <p class="alert warning">
      "{@chart.missing_count.with_noun("drive still needs", "drives still need")} a time. No helper is sent on a drive that has none."
    </p>
  }
  <section>
    <hgroup>
      <h2>"Time zone"</h2>
      <p>"This decides when today begins, and when it's too late to set out for a lift."</p>
    </hgroup>
    <ZoneForm zone={@zone}/>
  </section>
}

view NewDistrictForm() {
  <form
    class="row"
    on.submit={
      _ = await Server.districts.add(form)
      form.reset()
    }
  >
    <div><input name="name" aria-label="New district" placeholder="New district" required/></div>
    <button class="primary">"Add"</button>
  </form>
}

pub view DistrictButton(district: District) {
  var is_editing = false

  <button class="link district" aria-label="Edit {district.name}" on.click={@is_editing = true}>
    {district.name}
  </button>
  if @is_editing {
    <DistrictEditor district={district} on.close={@is_editing = false}/>
  }
}

view DistrictEditor(district: District, on.close) {
  var draft = Draft.of(district.name)

  <dialog.Dialog aria-label="Edit a district" on.close={on.close()}>
    <form
      edits={edit @draft}
      key={district.id}
      on.submit={
        await Server.districts.rename(district.id, form)
        on.close()
      }
    >
      <h2>"Edit a district"</h2>
      <Field label="Name" value={edit @draft} required autofocus/>
      <footer>
        <button
          type="button"
          class="ghost danger"
          on.click={
            if await dialog.confirm(
              "Remove {district.name}?",
              detail: "Its drive times go with it.",
              accept: "Remove it",
              is_destructive: true,
            ) {
              await Server.districts.remove(district.id)
            }
          }
        >
          "Remove"
        </button>
        <button type="button" class="end" on.click={on.close()}>"Cancel"</button>
        <button class="primary">"Save"</button>
      </footer>
    </form>
  </dialog.Dialog>
}
