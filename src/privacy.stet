// Proves that an unapproved measurement neither counts nor shows. Each function asks for a reply,
// changes what's unapproved, and asks again. Nothing calls them, but `stet prove` proves them.
import calls { CallError }
import error { Error }
import extra/data_table { Query, ServerPage }
import server/backend { Now, User }
import server/private_rows { Private }
import ../share/catalog { Catalog }
import ../share/period { Period }
import ../share/records { Quote }
import ./access
import ./account
import ./book { CropPrices }
import ./borrowing { Borrower }
import ./lists
import ./measurements { Approved, MeasurementRow }
import ./price_list { PriceRow }
import ./rates { Rate }
import ./renames { Renaming }
import ./roles { Role }
import ./seasons { Setting }
import ./state { State, Submission }

type Outcome<T> = replied(T) | refused(CallError) | broke(Error)

fn outcome<T>(ask: fn() -> T fails CallError | Error) -> Outcome<T> {
  reply = ask() catch failure {
    return match failure {
      CallError(refusal) => :refused(refusal)
      Error(fault) => :broke(fault)
    }
  }

  :replied(reply)
}

// ## The book

pub data Arguments { id: Text, period: Period, query: Query, quote: Quote }

// The reply to each query that has no business with unapproved measurements, so add any new one.
// A price's own screen does say whether one is waiting, so only its figure is here.
data Replies {
  me: Outcome<account.Profile>,
  lists: Outcome<Catalog>,
  renames: Outcome<Map<Text, List<Renaming>>>,
  borrowing: Outcome<List<Borrower>>,
  seasons: Outcome<List<Setting>>,
  overview: Outcome<List<CropPrices>>,
  chart: Outcome<CropPrices>,
  prices: Outcome<ServerPage<PriceRow>>,
  latest_prices: Outcome<List<PriceRow>>,
  sheet: Outcome<Text>,
  measurements: Outcome<ServerPage<MeasurementRow>>,
  measurement: Outcome<Approved>,
  figure: Rate?,
}

fn replies(user: User, db: State, now: Now, asked: Arguments) -> Replies {
  Replies {
    me: outcome(() => account.me(user, db)),
    lists: outcome(() => lists.all(user, db)),
    renames: outcome(() => renames.by_entry(user, db)),
    borrowing: outcome(() => borrowing.list(user, db)),
    seasons: outcome(() => seasons.list(user, db)),
    overview: outcome(() => book.overview(user, db, now, asked.period)),
    chart: outcome(() => book.of_crop(user, db, now, asked.id, asked.period)),
    prices: outcome(() => price_list.page(user, db, asked.query)),
    latest_prices: outcome(() => price_list.my_latest(user, db)),
    sheet: outcome(() => price_list.sheet(user, db, asked.query)),
    measurements: outcome(() => measurements.page(user, db, asked.query)),
    measurement: outcome(() => measurements.one(user, db, asked.id)),
    figure: rates.rate_of(db, asked.quote),
  }
}

// Swapping all the unapproved measurements for any others changes none of those, whoever asks.
pub fn the_book_ignores_unapproved(
  user: User,
  edit db: State,
  now: Now,
  asked: Arguments,
  other: State,
) -> ProofOnly<Bool> fails nothing {
  claim result

  before = replies(user, db, now, asked)
  db.submissions = copy other.submissions
  after = replies(user, db, now, asked)
  proof_only(identical(before, after))
}

// ## Refusals

// Adding, changing or removing someone else's makes no difference to what a user gets by asking for
// any id, to read it or to change it. So they can't even tell that it exists.
pub fn a_refusal_gives_nothing_away(
  user: User,
  edit db: State,
  asked_id: Text,
  id: Text,
  other: Private<Submission>?,
) -> ProofOnly<Bool> fails nothing {
  claim result

  is_theirs = db.submissions.get(id)?.owner == user.id or other?.owner == user.id
  if is_theirs or user.role >= Role.supervisor.rank() { return proof_only(true) }

  before = lookups(user, db, asked_id)
  if other is some(row) { db.submissions.put(id, row) } else { db.submissions.remove(id) }
  after = lookups(user, db, asked_id)
  proof_only(identical(before, after))
}

fn lookups(user: User, db: State, id: Str) -> (Outcome<(Text, Submission)>, Outcome<Submission>) {
  (
    outcome(() => access.submission(db, user, id)),
    outcome(() => access.own_submission(db, user, id)),
  )
}
