// The accounts. For anyone but a supervisor the query is refused, and they get the error page.
import editing { Draft }
import icons { Icon }
import extra/data_table
import widgets/dialog
import widgets/menus
import widgets/toasts
import ../../src/people { Person }
import ../../src/roles { Role }
import ./layout { Field, Settings }

view PeopleScreen() at "/people" in Settings {
  live everyone = await Server.people.list()
  live columns = [
    data_table.column("name", "Name"),
    data_table.column("email", "Email"),
    data_table.column("role", "Role"),
    data_table.actions_column("Actions"),
  ]
  live table = data_table.table(@everyone, person => person.id, @columns, default_sort: "name")
  var renamed_id: Text? = none

  <title>"People"</title>
  <p class="muted">
    "Anyone who joins is a reader. A collector also records prices and measurements. A supervisor approves them, and can demote or disable anyone else, including you."
  </p>
  <data_table.DataTable table={@table} label="People">
    view cell(person, field) {
      match field {
        "role" => {
          <span class="badge">{person.role.name}</span>
          if person.is_invited { <span class="badge warning">"invited"</span> }
          if person.is_disabled { <span class="badge danger">"disabled"</span> }
        }
        "actions" => <PersonMenu person={person} on.rename={@renamed_id = person.id}/>
        else => "{@table.cell_text(person, field)}"
      }
    }
  </data_table.DataTable>
  <InvitationForm/>
  if @everyone.first_where(it => it.id == @renamed_id) is some(person) {
    <NameEditor person={person} on.close={@renamed_id = none}/>
  }
}

view PersonMenu(person: Person, on.rename) {
  <menus.Menu class="ghost icon small" aria-label="Change {person.email}">
    view label() { <Icon name={icons.ellipsis}/> }
    <menus.MenuItem on.click={on.rename()}>"Change name"</menus.MenuItem>
    if person.may_change {
      for role in Role.all if role != person.role {
        <menus.MenuItem on.click={await Server.people.set_role(person.id, role)}>
          "Make {role.name}"
        </menus.MenuItem>
      }
      <menus.MenuItem
        on.click={await Server.people.set_disabled(person.id, not person.is_disabled)}
      >
        if person.is_disabled { "Enable" } else { "Disable" }
      </menus.MenuItem>
    }
    if person.is_invited {
      <menus.MenuItem on.click={await Server.people.withdraw(person.id)}>
        "Withdraw the invitation"
      </menus.MenuItem>
    }
  </menus.Menu>
}

view NameEditor(person: Person, on.close) {
  var draft = Draft.of(person.name)

  <dialog.Dialog aria-label="Change a name" on.close={on.close()}>
    <form
      edits={edit @draft}
      key={person.id}
      on.submit={
        await Server.people.rename(person.id, form)
        on.close()
      }
    >
      <h2>"Change a name"</h2>
      <p class="muted">"All the work of {person.email} will show the new name."</p>
      <Field label="New name" value={edit @draft} required autofocus autocomplete="off"/>
      <footer>
        <button type="button" on.click={on.close()}>"Cancel"</button>
        <button class="primary">"Save name"</button>
      </footer>
    </form>
  </dialog.Dialog>
}

view InvitationForm() {
  <form
    class="card"
    on.submit={
      await Server.people.invite(form)
      form.reset()
      toasts.show("The invitation is on its way.", kind: :success)
    }
  >
    <h2>"Invite someone"</h2>
    <div class="fields">
      <Field label="Their name" name="name" required autocomplete="off"/>
      <Field label="Their email" name="email" type="email" required autocomplete="off"/>
      <label>
        "Their role"
        <select name="role" value="collector">
          for role in Role.all { <option value={role}>{role.name}</option> }
        </select>
      </label>
    </div>
    <footer><button class="primary">"Invite"</button></footer>
  </form>
}
