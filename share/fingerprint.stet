// Stands for all that a supervisor has read of many measurements. A request has a size limit, and
// there's none on waiting measurements, so the page sends this in place of the list.
import codec
import json
import sha256
import ./records { Observation, Reading, Subject }

// Each reading goes with its measurement's id.
pub fn of(readings: [(Text, Reading)]) -> Text {
  rows = readings.map(((id, reading)) => [id] + fields_of(reading))
  codec.hex(sha256.sha256(json.encode(rows)))
}

// These patterns name every field, so a new one won't compile until it's added here.
fn fields_of(reading: Reading) -> List<Text> {
  Reading { observation, remark_count } = reading
  Observation { subject, amount, unit, day, note } = observation
  Subject { market_id, crop_id, measure_id } = subject
  unit_id: Text = if unit is :measure(id) { id } else { "kg" }
  [market_id, crop_id, measure_id, "{amount}", unit_id, "{day}", note, "{remark_count}"]
}
