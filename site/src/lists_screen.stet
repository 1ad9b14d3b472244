// The markets, crops and measures that collectors choose from.
import ../../share/catalog { Entry, Kind }
import ../../src/account
import ../../src/lists
import ./layout { Settings }

view ListsScreen() at "/" in Settings {
  live me = await Server.account.me()
  live catalog = await Server.lists.all()

  <title>"Lists"</title>
  <div class="columns">
    for kind in Kind.all {
      <ListCard kind={kind} entries={@catalog.entries(kind)} may_change={@me.may_supervise}/>
    }
  </div>
}

view ListCard(kind: Kind, entries: [Entry], may_change: Bool) {
  <div class="card stack {kind.name}-list">
    <h2>{kind.title}</h2>
    if may_change {
      <form
        class="inline-form"
        on.submit={
          await Server.lists.add(kind, form)
          form.reset()
        }
      >
        <div>
          <input name="name" aria-label="New {kind.name}" placeholder="New {kind.name}" required/>
        </div>
        <button aria-label="Add {kind.name}">"Add"</button>
      </form>
    }
    if entries.is_empty() { <p class="muted">"There are no {kind.name}s yet."</p> }
    <ul class="list">
      for entry in entries { <li><p>{entry.name}</p></li> }
    </ul>
  </div>
}
