// The markets, crops and measures that every record is about.

pub table Kind | title: Str {
  market       | "Markets"
  crop         | "Crops"
  measure      | "Measures"
}

pub type Name = Text
  where not it.is_blank() and it.char_count() <= 40, "Enter a name of up to 40 characters."

pub data Entry { key id: Text, name: Name }

// Each list is in alphabetical order.
pub data Catalog { markets: List<Entry>, crops: List<Entry>, measures: List<Entry> }

pub fn Catalog.entries(self, kind: Kind) -> [Entry] {
  match kind {
    :market => @markets
    :crop => @crops
    :measure => @measures
  }
}

pub fn Catalog.has_empty_list(self) -> Bool { Kind.all.any(kind => @entries(kind).is_empty()) }

pub fn plural(measure: Str) -> Text {
  hisses = ["s", "x", "ch", "sh"].any(ending => measure.ends_with(ending))
  if hisses { "{measure}es" } else { "{measure}s" }
}

expect plural("tin") == "tins" and plural("bunch") == "bunches"
