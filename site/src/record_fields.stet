// The fields of a record, which the forms for adding one and for correcting one share.
import editing { Draft }
import ../../share/catalog { Catalog }
import ../../share/records { Day, Observation, Quote, Subject }
import ./layout { Choice, Field }

pub view QuoteFields(edit quote: Draft<Quote>, catalog: Catalog) {
  <SubjectFields subject={edit @quote.subject} day={edit @quote.day} catalog={catalog}/>
  <Field label="Price of one, in cedis" inputmode="decimal" value={edit @quote.cost} required/>
  <Field label="Note" placeholder="Optional, such as the variety" value={edit @quote.note}/>
}

pub view ObservationFields(edit found: Draft<Observation>, catalog: Catalog) {
  <SubjectFields subject={edit @found.subject} day={edit @found.day} catalog={catalog}/>
  <label>
    "What you did"
    <select value={edit @found.unit}>
      <option value="kilogram">"Weighed one"</option>
      <option value="measure">"Counted how many of another measure fill one"</option>
    </select>
  </label>
  if @found.unit.measure.is_on() {
    <div class="fields">
      <Field label="How many fill it" inputmode="decimal" value={edit @found.amount} required/>
      <Choice label="Of which measure" entries={catalog.measures} value={edit @found.unit.measure}/>
    </div>
  } else {
    <Field
      label="Kilograms, without the container"
      inputmode="decimal"
      value={edit @found.amount}
      required
    />
  }
  <Field label="Note" placeholder="Optional, such as level or heaped" value={edit @found.note}/>
}

view SubjectFields(edit subject: Draft<Subject>, edit day: Draft<Day>, catalog: Catalog) {
  <div class="fields">
    <Choice label="Market" entries={catalog.markets} value={edit @subject.market_id}/>
    <Field label="Day" type="date" value={edit @day} required/>
  </div>
  <div class="fields">
    <Choice label="Crop" entries={catalog.crops} value={edit @subject.crop_id}/>
    <Choice label="Measure" entries={catalog.measures} value={edit @subject.measure_id}/>
  </div>
}
