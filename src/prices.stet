// Recording prices. A price counts at once, and its collector can correct it afterward.
import calls { Edit, Seen }
import server/backend { Tx, User }
import ../share/records { Quote }
import ./access
import ./state { Price, State }
import ./validation

// Returns the new price's id.
export mutation record(user: User, edit db: State, edit tx: Tx, quote: Quote) -> Text {
  access.check_collector(user)
  validation.check_quote(db, quote, tx.now)
  id = tx.new_id()
  db.prices.insert(id, Price { collector_id: user.id, quote })
  id
}

export mutation correct(
  user: User,
  edit db: State,
  edit tx: Tx,
  id: Text,
  change: Edit<Quote>,
) -> Quote {
  saved = access.price(db, user, id, :correct)
  quote = change.over(saved.quote)
  validation.check_quote(db, quote, tx.now)
  db.prices.put(id, Price { ..saved, quote })
  quote
}

export mutation delete(user: User, edit db: State, id: Text, seen: Seen<Quote>) {
  seen.check_unchanged(access.price(db, user, id, :delete).quote)
  db.prices.remove(id)
}
