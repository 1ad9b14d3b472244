// Which of each crop's measures are seasonal, and for how long their measurements are good.
import calls
import editing { Draft }
import icons { Icon }
import locale
import extra/data_table
import widgets/dialog
import widgets/menus
import ../../share/catalog { Catalog }
import ../../src/account
import ../../src/lists
import ../../src/seasons { Setting }
import ./layout { Choice, Field, Settings }

view SeasonsScreen() at "/seasons" in Settings {
  live me = await Server.account.me()
  live catalog = await Server.lists.all()
  live settings = await Server.seasons.list()
  live columns = [
    data_table.column("title", "Measure", sortable: false, has_data: false),
    data_table.column("good_days", "Good for", sortable: false),
    data_table.column("supervisor", "Last set by", sortable: false),
    data_table.column("set_on", "On", sortable: false),
    data_table.actions_column("Actions"),
  ].filter(column => @me.may_supervise or not column.is_actions)
  live table = data_table.table(@settings, id_of, @columns)
  var changed_id: Text? = none

  <title>"Seasons"</title>
  <p class="muted">
    "A heap shrinks in the lean season. So a weighing or a count of a seasonal measure is only good for prices within so many days of it, before or after, and each market's nearest day is used. All other measurements count for every day."
  </p>
  <data_table.Table table={@table} label="Seasonal measures" empty="No measure is seasonal.">
    view cell(setting, field) {
      match field {
        "title" => <strong>{title_of(setting)}</strong>
        "good_days" => "{setting.good_days.with_noun("day", "days")}"
        "supervisor" => "{setting.supervisor}"
        "set_on" => "{locale.date(setting.set_on)}"
        else => <SettingMenu setting={setting} on.change={@changed_id = id_of(setting)}/>
      }
    }
  </data_table.Table>
  <data_table.Footer table={@table}/>
  if @me.may_supervise { <NewSettingForm catalog={@catalog}/> }
  if @settings.first_where(it => id_of(it) == @changed_id) is some(setting) {
    <DaysEditor setting={setting} on.close={@changed_id = none}/>
  }
}

fn id_of(setting: Setting) -> Text { "{setting.crop.id} {setting.measure.id}" }
fn title_of(setting: Setting) -> Text { "{setting.crop.name} by the {setting.measure.name}" }

view SettingMenu(setting: Setting, on.change) {
  live decision = calls.deciding_on(setting.good_days)

  <menus.Menu class="ghost icon small" aria-label="Change {title_of(setting)}">
    view label() { <Icon name={icons.ellipsis}/> }
    <menus.MenuItem on.click={on.change()}>"Change the days"</menus.MenuItem>
    <menus.MenuItem
      on.click={
        if await dialog.confirm(
          "Remove the setting for {title_of(setting)}?",
          detail: "Its prices will be worked out again in every market, including past ones.",
          accept: "Remove it",
          is_destructive: true,
        ) {
          await Server.seasons.remove(setting.crop.id, setting.measure.id, @decision.seen)
        }
      }
    >
      "Remove the setting"
    </menus.MenuItem>
  </menus.Menu>
}

view DaysEditor(setting: Setting, on.close) {
  var draft = Draft.of(setting.good_days)

  <dialog.Dialog aria-label="Change a setting" on.close={on.close()}>
    <form
      edits={edit @draft}
      key={id_of(setting)}
      on.submit={
        await Server.seasons.change(setting.crop.id, setting.measure.id, form)
        on.close()
      }
    >
      <h2>{title_of(setting)}</h2>
      <p class="muted">"Its prices will follow in every market, including past ones."</p>
      <Field label="New number of days" inputmode="numeric" value={edit @draft} required autofocus/>
      <footer>
        <button type="button" on.click={on.close()}>"Cancel"</button>
        <button class="primary">"Save"</button>
      </footer>
    </form>
  </dialog.Dialog>
}

view NewSettingForm(catalog: Catalog) {
  <form
    class="card"
    on.submit={
      await Server.seasons.add(form)
      form.reset()
    }
  >
    <h2>"Make a measure seasonal"</h2>
    <div class="fields">
      <Choice label="Crop" name="crop_id" entries={catalog.crops}/>
      <Choice label="Measure" name="measure_id" entries={catalog.measures}/>
      <Field label="Days it's good for" name="good_days" inputmode="numeric" required/>
    </div>
    <footer><button class="primary">"Make it seasonal"</button></footer>
  </form>
}
