// What the server saves. rules.stet has the rules that every change to it has to follow.
part rules

import time
import unicode
import server/members
import server/private_rows { Private }
import server/saved_state
import server/store
import ../share/catalog { Kind, Name }
import ../share/records { GoodDays, Observation, Quote, Reason, Subject }
import ./roles { Role }

// A form shows the message that follows each `where`.
pub type UserName = Text
  where not it.is_blank() and it.char_count() <= 100, "Enter a name of up to 100 characters."

pub data Rename { from: Name, to: Name, supervisor_id: Text, at: Moment }

// A market, a crop or a measure. Its renames are oldest first.
pub data Listing { kind: Kind, name: Name, renames: List<Rename> = [] }

pub fn Listing.name_key(self) -> (Text, Text) { (@kind.name, unicode.name_key(@name)) }

pub data ListingIndexes { name: store.Index<(Text, Text)> }

pub ListingIndexes is store.Indexes<Text, Listing> {
  fn add_keys(edit self, _id: Text, listing: Listing) { @name.add_unique(listing.name_key()) }
}

pub data Price { collector_id: Text, quote: Quote }

// In each table, `mentions` finds the rows that are about a listing.
pub data PriceIndexes {
  collector: store.Index<Text>,
  crop_and_day: store.Index<(Text, time.Date)>,
  mentions: store.Index<Text>,
}

pub PriceIndexes is store.Indexes<Text, Price> {
  fn add_keys(edit self, _id: Text, price: Price) {
    @collector.add(price.collector_id)
    @crop_and_day.add((price.quote.subject.crop_id, price.quote.day))
    add_subject(edit @mentions, price.quote.subject)
  }
}

// Why a supervisor sent a measurement back, or retired it.
pub data Objection { supervisor_id: Text, at: Moment, reason: Reason }

// A time that a measurement was sent back, and what it said then.
pub data Round { objection: Objection, observation: Observation }

// A measurement that hasn't been approved. Its row's owner is its collector. When they send it
// again, `sent_back` moves to the end of `earlier`.
pub data Submission {
  observation: Observation,
  sent_back: Objection? = none,
  earlier: List<Round> = [],
}

// Each time that it has been sent back, oldest first.
pub fn Submission.rounds(self) -> List<Round> {
  objection = @sent_back else return @earlier
  @earlier + [Round { objection, observation: @observation }]
}

pub data SubmissionIndexes { collector: store.Index<Text>, mentions: store.Index<Text> }

pub SubmissionIndexes is store.Indexes<Text, Private<Submission>> {
  fn add_keys(edit self, _id: Text, stored: Private<Submission>) {
    @collector.add(stored.owner)
    saved = copy stored.read_for_index(@mentions)
    add_submission(edit @mentions, saved)
  }
}

// A measurement that has been approved. It counts until it's retired.
pub data Measurement {
  collector_id: Text,
  observation: Observation,
  approver_id: Text,
  approved_at: Moment,
  retired: Objection? = none,
}

pub data MeasurementIndexes { crop: store.Index<Text>, mentions: store.Index<Text> }

pub MeasurementIndexes is store.Indexes<Text, Measurement> {
  fn add_keys(edit self, _id: Text, measurement: Measurement) {
    @crop.add(measurement.observation.subject.crop_id)
    add_observation(edit @mentions, measurement.observation)
  }
}

// Lets one market borrow from another.
pub data Permission { supervisor_id: Text, since: Moment }

pub data PermissionIndexes { mentions: store.Index<Text> }

pub PermissionIndexes is store.Indexes<(Text, Text), Permission> {
  fn add_keys(edit self, markets: (Text, Text), _permission: Permission) {
    @mentions.add(markets.0)
    @mentions.add(markets.1)
  }
}

// Makes one crop's measure seasonal, in every market.
pub data Season { good_days: GoodDays, supervisor_id: Text, at: Moment }

pub data SeasonIndexes { mentions: store.Index<Text> }

pub SeasonIndexes is store.Indexes<(Text, Text), Season> {
  fn add_keys(edit self, ids: (Text, Text), _season: Season) {
    @mentions.add(ids.0)
    @mentions.add(ids.1)
  }
}

// A remark shows what the measurement said then, so that has to stay on the lists too.
fn add_submission(edit mentions: store.Index<Text>, saved: Submission) {
  add_observation(edit mentions, saved.observation)
  for round in saved.earlier { add_observation(edit mentions, round.observation) }
}

fn add_observation(edit mentions: store.Index<Text>, observation: Observation) {
  add_subject(edit mentions, observation.subject)
  if observation.unit is :measure(id) { mentions.add(id) }
}

fn add_subject(edit mentions: store.Index<Text>, subject: Subject) {
  mentions.add(subject.market_id)
  mentions.add(subject.crop_id)
  mentions.add(subject.measure_id)
}

pub type State {
  // By user id. Others are shown these, and not email addresses.
  pub names: store.Table<Text, UserName> = store.Table(),
  pub listings: store.Table<Text, Listing, store.InMemory, ListingIndexes> = store.Table(),
  pub prices: store.Table<Text, Price, store.InMemory, PriceIndexes> = store.Table(),
  pub submissions: store.Table<Text, Private<Submission>, store.InMemory, SubmissionIndexes> =
    store.Table(),
  pub measurements: store.Table<Text, Measurement, store.InMemory, MeasurementIndexes> =
    store.Table(),

  // The key is the borrower's id and then the lender's.
  pub borrowings: store.Table<(Text, Text), Permission, store.InMemory, PermissionIndexes> =
    store.Table(),

  // The key is the crop's id and then the measure's.
  pub seasons: store.Table<(Text, Text), Season, store.InMemory, SeasonIndexes> = store.Table(),
}

pub State is store.Tables

pub fn State.lists(self, kind: Kind, id: Str) -> Bool { @listings.get(id)?.kind == kind }

pub fn State.uses(self, listing_id: Str) -> Bool {
  @prices.count_by(it => it.mentions, listing_id) > 0
    or @submissions.count_by(it => it.mentions, listing_id) > 0
    or @measurements.count_by(it => it.mentions, listing_id) > 0
    or @borrowings.count_by(it => it.mentions, listing_id) > 0
    or @seasons.count_by(it => it.mentions, listing_id) > 0
}

pub const database = saved_state.Database<State>.new()

// Users sign in with an email address that they've shown is theirs. Their session is in a cookie.
pub const store_options: saved_state.Options = saved_state.Options {
  members: members.Options {
    token_transport: :cookie,
    names: :confirmed_emails,
    // So that a supervisor who leaves can be removed by another.
    top_role: Role.supervisor.rank(),
  },
}

pub State is saved_state.Stored {
  keeps_members = true
  keeps_jobs = true
  staff_role = Role.supervisor.rank()  // The lowest rank for an export that takes `Staff`.

  // This runs after every change, and nothing is saved if a rule is broken. `stet prove` shows that
  // no mutation breaks one.
  fn rules(before: State, after: State, edit tx: saved_state.Tx) {
    State {
      names,
      listings,
      prices: _,
      submissions: _,
      measurements: _,
      borrowings: _,
      seasons: _,
    } = after

    is_supervisor = is_by_supervisor(tx)

    only_joins = names.all_changes(before.names, (user_id, old_name, _) => {
      old_name is none and user_id == tx.user_id
    })

    kept_names = tx.keeps_rule(
      "only a supervisor sets a name, apart from one's own on joining",
      only_joins or is_supervisor,
    )
    proved require kept_names

    same_lists = listings.all_changes(before.listings, (_, _, _) => false)
    kept_lists = tx.keeps_rule("only a supervisor changes the lists", same_lists or is_supervisor)
    proved require kept_lists

    kept_renames = tx.keeps_rule(
      "each rename is put on record, and stays there",
      are_renames_recorded(before, after, tx),
    )
    proved require kept_renames

    kept_borrowing = tx.keeps_rule(
      "only a supervisor says who borrows",
      is_borrowing_supervised(before, after, tx),
    )
    proved require kept_borrowing

    kept_seasons = tx.keeps_rule(
      "only a supervisor says which measures are seasonal",
      are_seasons_supervised(before, after, tx),
    )
    proved require kept_seasons

    kept_apart = tx.keeps_rule(
      "a change to the seasons changes no measurement",
      do_seasons_leave_measurements(before, after),
    )
    proved require kept_apart

    kept_prices = tx.keeps_rule(
      "only its collector writes a price, and only they or a supervisor delete it",
      are_prices_own(before, after, tx),
    )
    proved require kept_prices

    kept_submissions = tx.keeps_rule(
      "only its collector changes an unapproved measurement",
      are_submissions_own(before, after, tx),
    )
    proved require kept_submissions

    kept_remarks = tx.keeps_rule(
      "a remark stays as it is for as long as its measurement is unapproved",
      do_remarks_stay(before, after),
    )
    proved require kept_remarks

    kept_approvals = tx.keeps_rule(
      "a measurement is approved by a supervisor, just as its collector sent it",
      are_approvals_faithful(before, after, tx),
    )
    proved require kept_approvals

    kept_measurements = tx.keeps_rule(
      "an approved measurement never changes, except that a supervisor can retire it",
      are_measurements_fixed(before, after, tx),
    )
    proved require kept_measurements

    kept_days =
      tx.keeps_rule("nothing is recorded for a day to come", have_days_come(before, after, tx.now))
    proved require kept_days
  }

  // These run after every change too, and on the saved rows when a new release starts.
  fn invariants(before: State, after: State, edit checks: saved_state.Checks) {
    checks.guard_rule("a record is about what's on the lists", are_records_listed(before, after))
    checks.guard_rule(
      "borrowing is between two markets",
      is_borrowing_between_markets(before, after),
    )
    checks.guard_rule("a season is for a crop and a measure", are_seasons_listed(before, after))
    checks.guard_rule("what's in use stays on its list", do_used_listings_stay(before, after))
  }
}
