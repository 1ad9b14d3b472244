// The lists of markets, crops and measures. Supervisors keep them, and everyone reads them.
import calls { Edit, Seen }
import unicode
import server/backend { Tx, User }
import ../share/catalog { Catalog, Entry, Kind, Name }
import ./access
import ./state { Listing, Rename, State }
import ./usual_names

export query all(_user: User, db: State) -> Catalog {
  Catalog {
    markets: entries(db, :market),
    crops: entries(db, :crop),
    measures: entries(db, :measure),
  }
}

// One list, in alphabetical order.
pub fn entries(db: State, kind: Kind) -> List<Entry> {
  db.listings
    .all_by(it => it.name)
    .under(kind.name)
    .map(row => Entry { id: row.key(), name: row.value().name })
}

export mutation add(user: User, edit db: State, edit tx: Tx, kind: Kind, name: Name) {
  access.check_supervisor(user, "change the lists")
  (id, new_name) = (tx.new_id(), tidied(name))
  check_name(db, id, kind, new_name)
  db.listings.insert(id, Listing { kind, name: new_name })
}

// Gives a new book something to start from. A list that already has an entry is left alone.
export mutation add_usual(user: User, edit db: State, edit tx: Tx) {
  access.check_supervisor(user, "change the lists")
  for kind in Kind.all {
    invariant only_adds(old db, db)

    if not entries(db, kind).is_empty() { continue }
    for name in usual_names.of(kind) {
      invariant only_adds(old db, db)

      db.listings.insert(tx.new_id(), Listing { kind, name })
    }
  }
}

spec fn only_adds(before: State, after: State) -> Bool {
  every id: Text {
    match (before.listings.row(id), after.listings.row(id)) {
      (none, some(added)) => added.renames.is_empty()
      (was, now) => identical(was, now)
    }
  }
}

export mutation rename(
  user: User,
  edit db: State,
  edit tx: Tx,
  id: Text,
  name: Edit<Name>,
) -> Name {
  access.check_supervisor(user, "change the lists")
  saved = db.listings.get(id) else fail calls.not_found("That has been removed from the list.")
  new_name = tidied(name.over(saved.name))
  if new_name == saved.name { return new_name }

  check_name(db, id, saved.kind, new_name)
  record = Rename { from: saved.name, to: new_name, supervisor_id: user.id, at: tx.now }
  db.listings.put(id, Listing { ..saved, name: new_name, renames: saved.renames + [record] })
  new_name
}

export mutation remove(user: User, edit db: State, seen: Seen<Entry>) {
  access.check_supervisor(user, "change the lists")
  id = seen.value.id
  saved = db.listings.get(id) else return
  seen.check_unchanged(Entry { id, name: saved.name })
  if db.uses(id) {
    fail calls.invalid("“{saved.name}” is in use, so it can't be removed.")
  }

  db.listings.remove(id)
}

// Leaves one space between its words, and none at either end.
fn tidied(typed: Name) -> Name {
  words = unicode.trim(typed).words().list().map(word => Text(word))
  Name.of(words.join(" ")) else fail calls.invalid("Enter a name.")
}

// Refuses a new name for the entry `id` if it shows nothing, or if another in its list has it. An
// old book may have such names, so neither Name nor the index can rule them out.
fn check_name(db: State, id: Str, kind: Kind, name: Name) {
  if spelling(name).is_empty() { fail calls.invalid("Enter a name.") }
  others = entries(db, kind).filter(entry => entry.id != id)
  if others.first_where(other => spelling(other.name) == spelling(name)) is some(twin) {
    fail calls.invalid("There's already a {kind.name} called {twin.name}.")
  }
}

// What's left of a name without its capitals, its spaces or anything invisible.
fn spelling(name: Str) -> Text {
  var visible = ""
  for char in name.chars {
    if not is_invisible(char) { visible.push_char(char) }
  }

  unicode.name_key(visible)
}

// These draw nothing, but Unicode counts them as ordinary symbols.
const blank_symbols: [Char] = [
  '\u{2800}',   // the blank Braille cell
  '\u{fffc}',   // the stand-in for an object
  '\u{1d159}',  // the null notehead
]

fn is_invisible(char: Char) -> Bool {
  char.is_space()
    or unicode.is_default_ignorable(char)
    or unicode.category(char) is :control | :format
    or blank_symbols.has(char)
}
