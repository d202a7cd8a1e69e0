// The form for one person's shift.
import editing { Draft }
import widgets/dialog
import ../../share/clock { Weekday }
import ../../src/crew { ShiftForm }
import ../../src/districts { District }
import ../../src/people { Person }
import ./layout { Field }

pub view ShiftDialog(person: Person, on.close) {
  live districts = Server.districts.list()

  <dialog.Dialog aria-label="Shift" on.close={on.close()}>
    if @districts is some(all) {
      if all.first() is some(first) {
        <ShiftEditor
          person={person}
          districts={all}
          usual={usual_shift(first)}
          on.close={on.close()}
        />
      } else {
        <p>
          "A shift starts from a district, so "
          <a href="/districts">"add your districts"</a>
          " first."
        </p>
      }
    }
  </dialog.Dialog>
}

fn usual_shift(base: District) -> ShiftForm {
  ShiftForm {
    base_id: base.id,
    starts: clock.time_of(7 * 60),
    ends: clock.time_of(17 * 60),
    weekdays: [:monday, :tuesday, :wednesday, :thursday, :friday],
  }
}

view ShiftEditor(person: Person, districts: List<District>, usual: ShiftForm, on.close) {
  var draft =
    Draft.of(person.shift).preset((edit new) => if person.shift is none { new.set(copy usual) })

  <form
    edits={edit @draft}
    key={person.id}
    on.submit={
      await Server.crew.set_shift(person.id, form)
      on.close()
    }
  >
    <h2>"{person.name}'s shift"</h2>
    <label><input type="checkbox" role="switch" checked={edit @draft}/> "On the crew"</label>
    if @draft.is_on() {
      <label>
        "Sets out from"
        <select value={edit @draft.base_id}>
          for district in districts { <option value={district.id}>{district.name}</option> }
        </select>
      </label>
      <div class="side-by-side">
        <Field label="Starts" type="time" value={edit @draft.starts} required/>
        <Field label="Back by" type="time" value={edit @draft.ends} required/>
      </div>
      <fieldset class="row">
        <legend>"Days"</legend>
        for day in Weekday.all {
          <label>
            <input type="checkbox" value={day} checked={edit @draft.weekdays}/> {day.label}
          </label>
        }
      </fieldset>
    } else {
      <p class="muted">
        "Their jobs stay on the board. Any help that they still owe is reopened, and their own helpers are released."
      </p>
    }
    <footer>
      <button type="button" on.click={on.close()}>"Cancel"</button>
      <button class="primary">"Save"</button>
    </footer>
  </form>
}
