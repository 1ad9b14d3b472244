// The fields of a record, which the forms for adding one and for correcting one share.
import editing { Draft }
import ../../share/catalog { Catalog, Entry }
import ../../share/records { Day, Quote, Subject }
import ./layout { Field }

pub view QuoteFields(edit quote: Draft<Quote>, catalog: Catalog) {
  <SubjectFields subject={edit @quote.subject} day={edit @quote.day} catalog={catalog}/>
  <Field label="Price of one, in cedis" inputmode="decimal" value={edit @quote.cost} required/>
  <Field label="Note" placeholder="Optional, such as the variety" value={edit @quote.note}/>
}

view SubjectFields(edit subject: Draft<Subject>, edit day: Draft<Day>, catalog: Catalog) {
  <div class="fields">
    <Choice label="Market" entries={catalog.markets} id={edit @subject.market_id}/>
    <Field label="Day" type="date" value={edit @day} required/>
  </div>
  <div class="fields">
    <Choice label="Crop" entries={catalog.crops} id={edit @subject.crop_id}/>
    <Choice label="Measure" entries={catalog.measures} id={edit @subject.measure_id}/>
  </div>
}

view Choice(label: Str, entries: [Entry], edit id: Draft<Text>) {
  <div>
    <label>
      {label}
      <select value={edit @id} required>
        <option value="">"Choose…"</option>
        for entry in entries { <option value={entry.id}>{entry.name}</option> }
      </select>
    </label>
  </div>
}
