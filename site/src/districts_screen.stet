// Where a dispatcher keeps the list of districts.
import editing { Draft }
import widgets/dialog
import ../../src/districts { District }
import ./layout { Field, Shell }

view DistrictsScreen() at "/districts" in Shell {
  live districts = await Server.districts.list()

  <title>"Districts"</title>
  <header>
    <h1>"Districts"</h1>
    <NewDistrictForm/>
  </header>
  if @districts.is_empty() {
    <p class="empty">
      "Add the parts of town that you cover, including the one that your shop is in."
    </p>
  }
  for district in @districts { <DistrictButton district={district}/> }
}

view NewDistrictForm() {
  <form
    class="row"
    on.submit={
      _ = await Server.districts.add(form)
      form.reset()
    }
  >
    <div><input name="name" aria-label="New district" placeholder="New district" required/></div>
    <button class="primary">"Add"</button>
  </form>
}

pub view DistrictButton(district: District) {
  var is_editing = false

  <button class="link district" aria-label="Edit {district.name}" on.click={@is_editing = true}>
    {district.name}
  </button>
  if @is_editing {
    <DistrictEditor district={district} on.close={@is_editing = false}/>
  }
}

view DistrictEditor(district: District, on.close) {
  var draft = Draft.of(district.name)

  <dialog.Dialog aria-label="Edit a district" on.close={on.close()}>
    <form
      edits={edit @draft}
      key={district.id}
      on.submit={
        await Server.districts.rename(district.id, form)
        on.close()
      }
    >
      <h2>"Edit a district"</h2>
      <Field label="Name" value={edit @draft} required autofocus/>
      <footer>
        <button
          type="button"
          class="ghost danger"
          on.click={
            if await dialog.confirm(
              "Remove {district.name}?",
              accept: "Remove it",
              is_destructive: true,
            ) {
              await Server.districts.remove(district.id)
            }
          }
        >
          "Remove"
        </button>
        <button type="button" class="end" on.click={on.close()}>"Cancel"</button>
        <button class="primary">"Save"</button>
      </footer>
    </form>
  </dialog.Dialog>
}
