// Which market may borrow measurements from which.
import calls
import server/backend { Tx, User }
import ../share/catalog { Entry }
import ./access
import ./lists
import ./state { Permission, State }
import ./validation

pub data Borrower { market: Entry, lenders: List<Entry> }

export query list(_user: User, db: State) -> List<Borrower> {
  markets = lists.entries(db, :market)
  markets.map(market => Borrower {
    market,
    lenders: markets.filter(lender => db.borrowings.has((market.id, lender.id))),
  })
}

// This and `stop` each change one pair, so a screen that's out of date can't undo the others.
export mutation allow(user: User, edit db: State, edit tx: Tx, borrower_id: Text, lender_id: Text) {
  access.check_supervisor(user, "say who borrows from whom")
  validation.check_listed(db, :market, borrower_id)
  validation.check_listed(db, :market, lender_id)
  if borrower_id == lender_id { fail calls.invalid("A market can't borrow from itself.") }
  db.borrowings.put((borrower_id, lender_id), Permission { supervisor_id: user.id, since: tx.now })
}

export mutation stop(user: User, edit db: State, borrower_id: Text, lender_id: Text) {
  access.check_supervisor(user, "say who borrows from whom")
  db.borrowings.remove((borrower_id, lender_id))
}
