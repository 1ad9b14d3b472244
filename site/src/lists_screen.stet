// The markets, crops and measures that collectors choose from.
import calls
import editing { Draft }
import icons { Icon }
import ../../share/catalog { Entry, Kind }
import ../../src/account
import ../../src/lists
import ../../src/renames { Renaming }
import ./layout { Settings }
import ./parts { Renames }

view ListsScreen() at "/lists" in Settings {
  live me = await Server.account.me()
  live catalog = await Server.lists.all()
  live history = await Server.renames.by_entry()

  <title>"Lists"</title>
  if @me.may_supervise and @catalog.has_empty_list() {
    <div class="empty">
      <p>"Collectors need a market, a crop and a measure before they can record anything."</p>
      <button class="primary" on.click={await Server.lists.add_usual()}>
        "Start with Ghana's usual ones"
      </button>
    </div>
  }
  <div class="columns">
    for kind in Kind.all {
      <ListCard
        kind={kind}
        entries={@catalog.entries(kind)}
        history={@history}
        may_change={@me.may_supervise}
      />
    }
  </div>
}

view ListCard(kind: Kind, entries: [Entry], history: Map<Text, List<Renaming>>, may_change: Bool) {
  <div class="card stack {kind.name}-list">
    <h2>{kind.title}</h2>
    if may_change {
      <form
        class="inline-form"
        on.submit={
          await Server.lists.add(kind, form)
          form.reset()
        }
      >
        <div>
          <input name="name" aria-label="New {kind.name}" placeholder="New {kind.name}" required/>
        </div>
        <button aria-label="Add {kind.name}">"Add"</button>
      </form>
    }
    if entries.is_empty() { <p class="muted">"There are no {kind.name}s yet."</p> }
    <ul class="list">
      for entry in entries {
        <EntryRow entry={entry} renames={history.get(entry.id) else []} may_change={may_change}/>
      }
    </ul>
  </div>
}

view EntryRow(entry: Entry, renames: [Renaming], may_change: Bool) {
  live decision = calls.deciding_on(entry)
  var is_renaming = false

  <li tabindex="-1">
    if @is_renaming {
      <Renamer entry={entry} on.close={@is_renaming = false}/>
    } else {
      <div><p>{entry.name}</p><Renames renames={renames}/></div>
      if may_change {
        <button
          class="ghost icon small"
          aria-label="Rename {entry.name}"
          data-tip="Correct the spelling"
          on.click={@is_renaming = true}
        >
          <Icon name={icons.pencil}/>
        </button>
        <button
          class="ghost icon small"
          aria-label="Remove {entry.name}"
          data-tip="Remove"
          on.click={await Server.lists.remove(@decision.seen)}
        >
          <Icon name={icons.x}/>
        </button>
      }
    }
  </li>
}

view Renamer(entry: Entry, on.close) {
  var draft = Draft.of(entry.name)

  <form
    class="inline-form"
    edits={edit @draft}
    key={entry.id}
    on.submit={
      await Server.lists.rename(entry.id, form)
      on.close()
    }
  >
    <div><input aria-label="Name" value={edit @draft} required autofocus/></div>
    <button class="primary">"Save"</button>
    <button type="button" on.click={on.close()}>"Cancel"</button>
    <small>
      "This is for spelling. Every record about {entry.name} will show the new name, and the change stays on record."
    </small>
  </form>
}
