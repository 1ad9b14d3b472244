// What others have done on a Waiting screen that its supervisor hasn't been warned of. Nothing here
// is forgotten with time, or at a decision about another measurement.
import ../../share/records { Reading }

// What the screen shows of a measurement. `is_own` says that the supervisor is its collector.
pub data Card { reading: Reading, is_sent_back: Bool, agrees: Bool, is_own: Bool }

// Each set holds ids.
pub type Changes {
  pub readonly cards: Map<Text, Card>,  // By id, as they were last shown.
  deciding: Set<Text> = Set(),  // The supervisor's decision about each is on its way.
  altered: Set<Text> = Set(),  // Each stops its own card's Approve.
  unread: Set<Text> = Set(),  // Each is new or altered, and stops the button if it agrees.
  moved: Set<Text> = Set(),  // Each has begun or ceased to agree, and stops the button.
}

pub fn Changes.new(take cards: Map<Text, Card>) -> Changes { Changes { cards } }

pub fn Changes.stops_card(self, id: Str) -> Bool { @altered.has(id) }

pub fn Changes.stops_button(self) -> Bool {
  not @moved.is_empty() or @unread.any(id => @cards.get(id)?.agrees == true)
}

pub fn Changes.warned_at_card(edit self, id: Str) { @altered.swap_remove(id) }

// One that doesn't agree yet wasn't part of that warning.
pub fn Changes.warned_at_button(edit self) {
  @moved.clear()
  @unread = @unread.filter(id => @cards.get(id)?.agrees == false)
}

pub fn Changes.begin_deciding(edit self, ids: [Text]) { @deciding.extend(ids) }
pub fn Changes.end_deciding(edit self, ids: [Text]) { @deciding.remove_all(Set.of(ids)) }

// If the decision already seemed to have come through, that was someone else's doing.
pub fn Changes.fail_deciding(edit self, ids: [Text]) {
  for id in ids {
    if not @deciding.swap_remove(id) {
      @note_altered(id)
      @moved.add(id)
    }
  }
}

// Takes in what the screen shows now.
pub fn Changes.follow(edit self, now: Map<Text, Card>) {
  claim every id, _ in now { @has_noticed(id, old @cards, now) }
  claim @cards == now and @has_forgotten_nothing(old self)

  before = replace(edit @cards, now)
  gone = before.filter((id, _) => not now.has(id))

  // An approval moves its market's figure, and so changes which others agree.
  shifted_here = places_of(gone.filter((id, _) => @deciding.has(id)))
    .difference(places_of(gone.filter((id, _) => not @deciding.has(id))))

  for id, card in gone {
    invariant @cards == now and @has_forgotten_nothing(old self)

    if @deciding.has(id) { @note_decided(id) } else if card.agrees { @moved.add(id) }
  }

  for id, card in now {
    invariant @cards == now and @has_forgotten_nothing(old self)
    invariant every done, _ in now { _rest.has(done) or @has_noticed(done, before, now) }

    if before.get(id) is some(was) {
      @compare(id, was, card, shifted_here.has(place_of(card)))
    } else {
      @unread.add(id)
    }
  }
}

fn Changes.compare(edit self, id: Str, was: Card, now: Card, is_shifted_here: Bool) {
  if (now.reading, now.is_sent_back) == (was.reading, was.is_sent_back) {
    if now.agrees != was.agrees and not is_shifted_here { @moved.add(id) }
  } else if now.is_sent_back and @deciding.has(id) {
    @note_decided(id)
  } else if not is_own_correction(was, now) {
    @note_altered(id)
    if now.agrees != was.agrees { @moved.add(id) }
  }
}

fn Changes.note_altered(edit self, id: Str) {
  @altered.add(id)
  @unread.add(id)
}

fn Changes.note_decided(edit self, id: Str) {
  @deciding.swap_remove(id)
  @moved.swap_remove(id)
}

fn place_of(card: Card) -> (Text, Text) {
  subject = card.reading.observation.subject
  (subject.market_id, subject.crop_id)
}

fn places_of(cards: Map<Text, Card>) -> Set<(Text, Text)> { Set.of(cards.values().map(place_of)) }

// All that others can do to a supervisor's own measurement is add a remark.
fn is_own_correction(was: Card, now: Card) -> Bool {
  now.is_own and now.reading.remark_count == was.reading.remark_count
}

// ## What's proved

// A new measurement is unread. One of someone else's that's waiting, and isn't as it was, is
// altered too, whatever else came with it.
spec fn Changes.has_noticed(self, id: Str, before: Map<Text, Card>, now: Map<Text, Card>) -> Bool {
  card = now.get(id) else return true
  was = before.get(id) else return @unread.has(id)
  is_changed = was.reading != card.reading or was.is_sent_back
  if is_changed and not card.is_own and not card.is_sent_back {
    @altered.has(id) and @unread.has(id)
  } else {
    true
  }
}

spec fn Changes.has_forgotten_nothing(self, earlier: Changes) -> Bool {
  (every id in earlier.altered { @altered.has(id) })
    and every id in earlier.unread { @unread.has(id) }
}
