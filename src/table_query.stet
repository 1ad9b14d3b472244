// What the tables of prices and of measurements share: their search, and their filters.
import calls
import text_search
import extra/data_table { Query }
import ../share/records { Subject }

// Reading a query takes time in the square of its length. This allows about 500 ticked boxes.
pub fn is_too_long(query: Query) -> Bool {
  query.search.size + query.filter.size + query.sort.size > 20_000
}

// A query's search and filters, read once for all the rows.
pub type Sieve { markets: Set<Text>, crops: Set<Text>, statuses: Set<Text>, words: Set<Text> }

// `status_field` names the table's third filter, which is by a price's mark, or by whether a
// measurement is retired.
pub fn Sieve.new(query: Query, status_field: Str) -> Sieve {
  if is_too_long(query) { fail calls.invalid("That search or filter is too long.") }
  Sieve {
    markets: Set.of(query.filter_values("market")),
    crops: Set.of(query.filter_values("crop")),
    statuses: Set.of(query.filter_values(status_field)),
    words: Set.of(query.search_words()),
  }
}

pub fn Sieve.allows_subject(self, subject: Subject) -> Bool {
  allows(@markets, subject.market_id) and allows(@crops, subject.crop_id)
}

pub fn Sieve.allows_status(self, status: Str) -> Bool { allows(@statuses, status) }

// A filter with nothing ticked lets every row through.
fn allows(ticked: Set<Text>, value: Str) -> Bool { ticked.is_empty() or ticked.has(value) }

// Whether a row's text has every word of the search. With no search, that text isn't worked out.
pub fn Sieve.finds(self, searched_text: fn() -> Text) -> Bool {
  if @words.is_empty() { return true }
  folded = text_search.fold(searched_text())
  @words.all(word => folded.contains(word))
}
