// What others have done on a Waiting screen that its supervisor hasn't been warned of. Nothing here
// is forgotten with time, or at a decision about another measurement.
import ../../share/records { Reading }

// What the screen shows of a measurement. `is_own` says that the supervisor is its collector.
pub data Card { reading: Reading, is_sent_back: Bool, agrees: Bool, is_own: Bool }

// Each set holds ids.
pub type Changes {
  // By id, as they were last shown.
  pub readonly cards: Map<Text, Card>,

  // The supervisor's decision about each is on its way.
  deciding: Set<Text> = Set(),

  // Someone else has corrected each, sent it back or sent it again. That stops its own Approve.
  changed_cards: Set<Text> = Set(),

  // Each has arrived or changed since the button last warned of it. It stops that if it agrees.
  new_to_button: Set<Text> = Set(),

  // Each has begun or ceased to agree, which stops the button.
  agreement_flips: Set<Text> = Set(),
}

pub fn Changes.new(take cards: Map<Text, Card>) -> Changes { Changes { cards } }

pub fn Changes.stops_card(self, id: Str) -> Bool { @changed_cards.has(id) }

pub fn Changes.stops_button(self) -> Bool {
  not @agreement_flips.is_empty() or @new_to_button.any(id => @cards.get(id)?.agrees == true)
}

pub fn Changes.warned_at_card(edit self, id: Str) { @changed_cards.swap_remove(id) }

// One that doesn't agree yet wasn't part of that warning.
pub fn Changes.warned_at_button(edit self) {
  @agreement_flips.clear()
  @new_to_button = @new_to_button.filter(id => @cards.get(id)?.agrees == false)
}

pub fn Changes.begin_deciding(edit self, ids: [Text]) { @deciding.extend(ids) }
pub fn Changes.end_deciding(edit self, ids: [Text]) { @deciding.remove_all(Set.of(ids)) }

// If the decision already seemed to have come through, that was someone else's doing.
pub fn Changes.fail_deciding(edit self, ids: [Text]) {
  for id in ids {
    if not @deciding.swap_remove(id) {
      @note_changed(id)
      @agreement_flips.add(id)
    }
  }
}

// Takes in what the screen shows now.
pub fn Changes.follow(edit self, now: Map<Text, Card>) {
  claim every id, _ in now { @has_noticed(id, old @cards, now) }
  claim @cards == now and @has_forgotten_nothing(old self)

  before = replace(edit @cards, now)
  gone = before.filter((id, _) => not now.has(id))
  own_places = @places_decided_alone(gone)
  for id, card in gone {
    invariant @cards == now and @has_forgotten_nothing(old self)

    if @deciding.has(id) { @note_decided(id) } else if card.agrees { @agreement_flips.add(id) }
  }

  for id, card in now {
    invariant @cards == now and @has_forgotten_nothing(old self)
    invariant every done, _ in now { _rest.has(done) or @has_noticed(done, before, now) }

    if before.get(id) is some(was) {
      @compare(id, was, card, own_places.has(place_of(card)))
    } else {
      @new_to_button.add(id)
    }
  }
}

// An approval moves its market's figure, and so changes which others there agree. That's the
// supervisor's own doing in these places, where all that has gone went by their decision.
fn Changes.places_decided_alone(self, gone: Map<Text, Card>) -> Set<Place> {
  var own = Set<Place>(), others = Set<Place>()
  for id, card in gone {
    if @deciding.has(id) { own.add(place_of(card)) } else { others.add(place_of(card)) }
  }

  own.filter(place => not others.has(place))
}

fn Changes.compare(edit self, id: Str, was: Card, now: Card, is_own_place: Bool) {
  if (now.reading, now.is_sent_back) == (was.reading, was.is_sent_back) {
    if now.agrees != was.agrees and not is_own_place { @agreement_flips.add(id) }
  } else if now.is_sent_back and @deciding.has(id) {
    @note_decided(id)
  } else if not is_own_correction(was, now) {
    @note_changed(id)
    if now.agrees != was.agrees { @agreement_flips.add(id) }
  }
}

fn Changes.note_changed(edit self, id: Str) {
  @changed_cards.add(id)
  @new_to_button.add(id)
}

fn Changes.note_decided(edit self, id: Str) {
  @deciding.swap_remove(id)
  @agreement_flips.swap_remove(id)
}

data Place { market_id: Text, crop_id: Text }

fn place_of(card: Card) -> Place {
  subject = card.reading.observation.subject
  Place { market_id: subject.market_id, crop_id: subject.crop_id }
}

// All that others can do to a supervisor's own measurement is add a remark.
fn is_own_correction(was: Card, now: Card) -> Bool {
  now.is_own and now.reading.remark_count == was.reading.remark_count
}

// ## What's proved

// A new measurement is noted for the button. One of someone else's that's waiting, and isn't as it
// was, is noted for its card too, whatever else came with it.
spec fn Changes.has_noticed(self, id: Str, before: Map<Text, Card>, now: Map<Text, Card>) -> Bool {
  card = now.get(id) else return true
  was = before.get(id) else return @new_to_button.has(id)
  is_changed = was.reading != card.reading or was.is_sent_back
  if is_changed and not card.is_own and not card.is_sent_back {
    @changed_cards.has(id) and @new_to_button.has(id)
  } else {
    true
  }
}

spec fn Changes.has_forgotten_nothing(self, earlier: Changes) -> Bool {
  (every id in earlier.changed_cards { @changed_cards.has(id) })
    and every id in earlier.new_to_button { @new_to_button.has(id) }
}
