// Correcting a price, and deleting one.
import calls
import editing { Draft }
import icons { Icon }
import router
import widgets/dialog
import ../../share/catalog { Catalog }
import ../../share/records { Quote }
import ../../src/prices
import ../../src/workings { Working }
import ./record_fields { QuoteFields }

pub view PriceActions(id: Str, working: Working, catalog: Catalog) {
  live decision = calls.deciding_on(working.quote)
  var is_correcting = false

  if working.may_correct {
    <button on.click={@is_correcting = true}><Icon name={icons.pencil}/>"Correct"</button>
  }
  if working.may_delete {
    <button
      class="ghost"
      on.click={
        if await dialog.confirm("Delete this price?", accept: "Delete it", is_destructive: true) {
          await Server.prices.delete(id, @decision.seen)
          router.push("/prices")
        }
      }
    >
      <Icon name={icons.trash}/>"Delete"
    </button>
  }
  if @is_correcting {
    <PriceEditor id={id} quote={working.quote} catalog={catalog} on.close={@is_correcting = false}/>
  }
}

view PriceEditor(id: Str, quote: Quote, catalog: Catalog, on.close) {
  var draft = Draft.of(quote)

  <dialog.Dialog aria-label="Correct this price" on.close={on.close()}>
    <form
      edits={edit @draft}
      key={id}
      on.submit={
        await Server.prices.correct(id, form)
        on.close()
      }
    >
      <h2>"Correct this price"</h2>
      <QuoteFields quote={edit @draft} catalog={catalog}/>
      <footer>
        <button type="button" on.click={on.close()}>"Cancel"</button>
        <button class="primary">"Save"</button>
      </footer>
    </form>
  </dialog.Dialog>
}
