// Offers that are waiting for an answer. Nothing in the rota changes until one is accepted.
import server/store
import ./names { Person }
import ./refusal { Refusal }
import ./schedule { Shift }
import ./window { Window }

const max_offers_per_person = 100

// Ids are never used again, so a late answer can't land on another offer.
pub type OfferId = distinct Int

pub type Deal =
  | cover(Window)                     // `to` covers for `from`.
  | swap(given: Shift, taken: Shift)  // `from` gives one shift to `to`, and takes the other.

pub data Offer { from: Person, to: Person, deal: Deal }

fn Offer.has_lapsed(self, now: Moment) -> Bool {
  match @deal {
    :cover(window) => window.is_over(now)
    :swap(given, taken) => given.window.is_over(now) or taken.window.is_over(now)
  }
}

pub fn Offer.describe(self) -> Text {
  match @deal {
    :cover(window) => "{@from} {@to} cover {window.format()}"
    :swap(given, taken) => {
      "{@from} {@to} swap {given.role} {given.window.format()} {taken.role} {taken.window.format()}"
    }
  }
}

data OfferIndexes { from: store.Index<Person>, to: store.Index<Person> }

OfferIndexes is store.Indexes<OfferId, Offer> {
  fn add_keys(edit self, _id: OfferId, offer: Offer) {
    @from.add(offer.from)
    @to.add(offer.to)
  }
}

pub type Offers {
  pub readonly made: Int = 0,
  open: store.Table<OfferId, Offer, store.InMemory, OfferIndexes> = store.Table(),
}

pub Offers is store.Tables

pub fn Offers.new() -> Offers { Offers {} }

pub spec fn Offers.lookup(self, id: OfferId) -> Offer? { @open.row(id) }

// No offer gives away a third person's shift, or hands one to them.
pub spec fn Offers.are_fair(self) -> Bool {
  every id: OfferId {
    if @lookup(id) is some(offer) and offer.deal is :swap(given, taken) {
      given.person == offer.from and taken.person == offer.to
    }
  }
}

pub proof fn fair_at_first() { claim Offers.new().are_fair() }

// It counts any that have lapsed and haven't been cleared away yet.
pub spec fn Offers.count_from(self, person: Person) -> Int {
  @open.rows_with(it => it.from, person).size()
}

pub fn Offers.add(edit self, offer: Offer, now: Moment) -> OfferId {
  claim if succeeds {
    @lookup(result) == offer and Int(result) == @made and @made == old @made + 1
  }

  claim every id: OfferId {
    (succeeds and id == result) or @lookup(id) is none or @lookup(id) == (old self).lookup(id)
  }

  claim if (old self).count_from(offer.from) < max_offers_per_person { succeeds }

  for (id, earlier) in @open.all_with_key(it => it.from, offer.from).to_list() {
    invariant @count_from(offer.from) <= (old self).count_from(offer.from)

    if earlier.has_lapsed(now) { @open.remove(id) }
  }

  if @open.count_by(it => it.from, offer.from) >= max_offers_per_person { fail Refusal.too_many }
  @made += 1
  @open.insert(OfferId(@made), offer)
  OfferId(@made)
}

// Returns the open offers that this person made or was made, oldest first.
pub fn Offers.involving(self, person: Person, now: Moment) -> List<(OfferId, Offer)> {
  sent = @open.all_with_key(it => it.from, person).to_list()
  received = @open.all_with_key(it => it.to, person).to_list()
  (sent + received)
    .filter(((_, offer)) => not offer.has_lapsed(now))
    .sorted_by(((id, _)) => Int(id))
}

// Removes an offer for one of the two people in it, and returns it.
pub fn Offers.close(edit self, id: OfferId, person: Person, now: Moment) -> Offer {
  offer = @open.get(id) else fail Refusal.no_such_offer
  if person != offer.from and person != offer.to { fail Refusal.no_such_offer }
  if offer.has_lapsed(now) { fail Refusal.no_such_offer }
  @open.remove(id)
  offer
}
