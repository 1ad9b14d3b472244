// What the tables of prices and of measurements share: their search, and their filters.
import text_search
import extra/data_table { Query }
import ../share/records { Subject }
import ./wording { Names }

// A filter with nothing ticked lets every row through.
pub fn allows(query: Query, field: Str, value: Str) -> Bool {
  ticked = query.filter_values(field)
  ticked.is_empty() or ticked.has(value)
}

pub fn allows_subject(query: Query, subject: Subject) -> Bool {
  allows(query, "market", subject.market_id) and allows(query, "crop", subject.crop_id)
}

pub fn finds(query: Query, names: Names, collector: Str, note: Str) -> Bool {
  query.search_words().all(word => {
    text_search.contains("{names.market} {names.crop} {names.measure} {collector} {note}", word)
  })
}
