// What the tables of prices and of measurements share: their search, and their filters.
import calls
import text_search
import extra/data_table { Query }
import ../share/records { Subject }
import ./wording { Names }

// Reading a query takes time in the square of its length. This allows about 500 ticked boxes.
pub fn is_too_long(query: Query) -> Bool {
  query.search.size + query.filter.size + query.sort.size > 20_000
}

// A query's search and filters, read once for all the rows.
pub type Sieve { markets: Set<Text>, crops: Set<Text>, kinds: Set<Text>, words: Set<Text> }

// `kind_field` is the table's own third filter.
pub fn Sieve.new(query: Query, kind_field: Str) -> Sieve {
  if is_too_long(query) { fail calls.invalid("That search or filter is too long.") }
  Sieve {
    markets: Set.of(query.filter_values("market")),
    crops: Set.of(query.filter_values("crop")),
    kinds: Set.of(query.filter_values(kind_field)),
    words: Set.of(query.search_words()),
  }
}

pub fn Sieve.allows_subject(self, subject: Subject) -> Bool {
  allows(@markets, subject.market_id) and allows(@crops, subject.crop_id)
}

pub fn Sieve.allows_kind(self, kind: Str) -> Bool { allows(@kinds, kind) }

// A filter with nothing ticked lets every row through.
fn allows(ticked: Set<Text>, value: Str) -> Bool { ticked.is_empty() or ticked.has(value) }

pub fn Sieve.has_search(self) -> Bool { not @words.is_empty() }

// `quantity` is what a measurement came to, as in "40 tins".
pub fn Sieve.finds(self, names: Names, collector: Str, note: Str, quantity: Str = "") -> Bool {
  if not @has_search() { return true }
  folded =
    text_search.fold("{names.market} {names.crop} {names.measure} {quantity} {collector} {note}")
  @words.all(word => folded.contains(word))
}
