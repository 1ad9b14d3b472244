// Asks a supervisor why they're sending a measurement back, or retiring it.
import widgets/dialog
import ../../share/records { Reason }
import ./layout { Field }

pub view ReasonDialog(title: Str, detail: Str, accept: Str, on.answer: Reason, on.close) {
  fn answer(reason: Reason) {
    await on.answer(reason)
    on.close()
  }

  <dialog.Dialog aria-label={title} on.close={on.close()}>
    <form on.submit={await answer(form)}>
      <h2>{title}</h2>
      <p class="muted">{detail}</p>
      <Field label="Reason" name="reason" required autofocus autocomplete="off"/>
      <footer>
        <button type="button" on.click={on.close()}>"Cancel"</button>
        <button class="danger">{accept}</button>
      </footer>
    </form>
  </dialog.Dialog>
}
