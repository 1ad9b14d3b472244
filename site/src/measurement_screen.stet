// The record of one approved measurement.
import locale
import time
import ../../src/account
import ../../src/measurements
import ../../src/review
import ./layout { Shell }
import ./parts { Renames }
import ./reason_dialog { ReasonDialog }

view MeasurementScreen(id: Text) at "/measurements/{id}" in Shell {
  live me = await Server.account.me()
  live record = await Server.measurements.one(id)
  var is_retiring = false

  <title>{@record.finding}</title>
  <header>
    <hgroup>
      <h1>{@record.finding}</h1>
      <p>"{@record.names.crop} in {@record.names.market}"</p>
    </hgroup>
    if @me.may_supervise and @record.retired is none {
      <button on.click={@is_retiring = true}>"Retire"</button>
    }
  </header>
  <div class="card">
    <ul class="list history">
      <HistoryLine what="Measured by {@record.collector}" day={@record.day} note={@record.note}/>
      <HistoryLine what="Approved by {@record.approver}" day={@record.approved_on}/>
      if @record.retired is some(remark) {
        <HistoryLine what="Retired by {remark.supervisor}" day={remark.day} note={remark.reason}/>
      }
    </ul>
  </div>
  if not @record.renames.is_empty() { <p><Renames renames={@record.renames}/></p> }
  if @record.retired is none {
    <p class="muted">
      if @record.is_seasonal {
        "Nobody can change this now. If it's wrong, a supervisor can retire it. It's seasonal, so even when it's old it still serves the prices of its own time."
      } else {
        "Nobody can change this now. If it's wrong or out of date, a supervisor can retire it."
      }
    </p>
  } else {
    <p class="alert warning">"This no longer counts toward any price."</p>
  }
  if @is_retiring {
    <ReasonDialog
      title="Retire this measurement"
      detail="It will stop counting for good. Every price that rests on it will be worked out again, including past ones."
      accept="Retire it"
      on.answer={await Server.review.retire(id, value)}
      on.close={@is_retiring = false}
    />
  }
}

view HistoryLine(what: Str, day: time.Date, note: Str = "") {
  <li>
    <div>
      <p>{what}</p>
      if not note.is_blank() { <small class="note">{note}</small> }
    </div>
    <span class="muted">{locale.date(day)}</span>
  </li>
}
