// The dispatchers' list of people and their shifts.
import avatar { Avatar }
import icons { Icon }
import extra/data_table
import widgets/dialog
import widgets/menus
import widgets/toasts
import ../../share/clock
import ../../src/account
import ../../src/people { Person }
import ../../src/roles { Role }
import ./layout { Field, Shell }
import ./shift_form { ShiftDialog }

view CrewScreen() at "/crew" in Shell {
  live everyone = await Server.people.list()
  live is_admin = await Server.account.is_admin()
  live columns = [
    data_table.column("name", "Name"),
    data_table.column("role", "Role"),
    data_table.column("base", "Base"),
    data_table.column("hours", "Shift", sortable: false, has_data: false),
    data_table.actions_column("Actions"),
  ]
  live table = data_table.table(
    @everyone,
    person => person.id,
    @columns,
    default_sort: "name",
    is_paged: false,
  )
  var is_inviting = false

  <title>"Crew"</title>
  <header>
    <hgroup>
      <h1>"Crew"</h1>
      <p>"Anyone with a shift can be given jobs, and asked for a hand during those hours."</p>
    </hgroup>
    <button class="primary" on.click={@is_inviting = true}>
      <Icon name={icons.user_plus}/>"Invite someone"
    </button>
  </header>
  <data_table.Table table={@table} label="Crew">
    view cell(person, field) {
      match field {
        "name" => <NameCell person={person}/>
        "role" => <RoleCell person={person}/>
        "base" => "{person.base}"
        "hours" => <ShiftCell person={person}/>
        else => <AccountMenu person={person} is_admin={@is_admin}/>
      }
    }
  </data_table.Table>
  if @is_inviting {
    <InviteDialog is_admin={@is_admin} on.close={@is_inviting = false}/>
  }
}

view NameCell(person: Person) {
  <div class="person">
    <Avatar name={person.name}/>
    <div><strong>{person.name}</strong><small class="muted">{person.email}</small></div>
  </div>
}

view RoleCell(person: Person) {
  <div class="row">
    <span class="role">{person.role.name}</span>
    if person.is_invited { <span class="badge">"Invited"</span> }
    if person.is_disabled { <span class="badge danger">"Disabled"</span> }
  </div>
}

view ShiftCell(person: Person) {
  var is_editing = false

  if not person.is_disabled {
    <button class="link shift" aria-label="Set {person.name}'s shift" on.click={@is_editing = true}>
      if person.shift is some(shift) {
        (starts, ends) = (clock.minute_of(shift.starts), clock.minute_of(shift.ends))
        "{clock.weekdays_text(shift.weekdays)}, {clock.time_text(starts)}–{clock.time_text(ends)}"
      } else {
        "Add a shift"
      }
    </button>
  }
  if @is_editing {
    <ShiftDialog person={person} on.close={@is_editing = false}/>
  }
}

view AccountMenu(person: Person, is_admin: Bool) {
  action disable() {
    skip if running

    detail = "They'll be signed out and lose their shift. Any help that they still owe is reopened, and their own helpers are released."
    if await dialog.confirm(
      "Disable {person.name}?",
      detail: detail,
      accept: "Disable them",
      is_destructive: true,
    ) {
      await Server.people.set_disabled(person.id, true)
    }
  }

  if not person.may_change { return }
  <menus.Menu class="ghost icon" aria-label="Manage {person.email}">
    view label() { <Icon name={icons.ellipsis}/> }
    for role in Role.all.filter(it => is_admin and it != person.role) key role {
      <menus.MenuItem on.click={await Server.people.set_role(person.id, role)}>
        "Make {role.name}"
      </menus.MenuItem>
    }
    if person.is_disabled {
      <menus.MenuItem on.click={await Server.people.set_disabled(person.id, false)}>
        "Enable"
      </menus.MenuItem>
    } else {
      <menus.MenuItem on.click={disable()}>"Disable"</menus.MenuItem>
    }
    if person.is_invited {
      <menus.MenuItem on.click={await Server.people.withdraw(person.id)}>
        "Withdraw the invitation"
      </menus.MenuItem>
    }
  </menus.Menu>
}

view InviteDialog(is_admin: Bool, on.close) {
  <dialog.Dialog aria-label="Invitation" on.close={on.close()}>
    <form
      on.submit={
        await Server.people.invite(form)
        toasts.show("They've been mailed a link to choose a password.", kind: :success)
        on.close()
      }
    >
      <h2>"Invite someone"</h2>
      <Field label="Their name" name="name" required autocomplete="off" autofocus/>
      <Field label="Their email" name="email" type="email" required autocomplete="off"/>
      <label>
        "Their role"
        <select name="role">
          for role in Role.all.filter(it => is_admin or it is :technician) key role {
            <option value={role}>{role.name}</option>
          }
        </select>
      </label>
      if is_admin {
        <p class="muted">"An admin can demote or disable any other admin, including you."</p>
      }
      <footer>
        <button type="button" on.click={on.close()}>"Cancel"</button>
        <button class="primary">"Invite"</button>
      </footer>
    </form>
  </dialog.Dialog>
}
