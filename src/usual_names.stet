// The names that a new book can start with.
import ../share/catalog { Kind, Name }

pub fn of(kind: Kind) -> List<Name> {
  match kind {
    :market => ["Bolgatanga", "Ho", "Kejetia", "Makola", "Mankessim", "Tamale", "Techiman", "Wa"]
    :crop => [
      "Cassava", "Cowpea", "Gari", "Groundnut", "Maize", "Millet", "Onion", "Rice", "Tomato",
    ]
    :measure => ["basket", "bowl", "crate", "cup", "heap", "olonka", "sack", "tin"]
  }
}
