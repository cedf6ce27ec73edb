// Everything that a phone can be told without having asked, and how each notice is worded.
import ./covers { Cover }
import ./names { Person, RoleName }
import ./offers { Offer, OfferId }

pub type CallId = distinct Int

pub type Notice =
  | ring(id: CallId, caller: Person, why: Text)
  | ringing(id: CallId, callee: Person, role: RoleName)
  | waiting(id: CallId, holder: Person, role: RoleName)
  | queued(id: CallId, caller: Person, role: RoleName)
  | connected(id: CallId, callee: Person, why: Text)
  | unanswered(id: CallId, why: Text)
  | said(id: CallId, speaker: Person, words: Text)
  | ended(id: CallId, reason: Text)
  | resumed(id: CallId, doing: Text, other: Person, why: Text)
  | redialed(id: CallId, person: Person)
  | news(News)
  | bye(Farewell)

// The notices about offers and cover. They're a type of their own so that code outside the exchange
// can send these, and none about a call.
pub type News =
  | offer(OfferId, Offer)
  | accepted(OfferId, Offer)
  | rejected(OfferId, Offer)
  | extended(away: Person, cover: Cover)
  | uncovered(away: Person, cover: Cover)
  // This goes to every coordinator, so the cover is described once and not for each of them.
  | stand_in_left(away: Person, description: Text)

// Why a connection is ending.
pub table Farewell | word: Str {
  replaced         | "replaced"
  revoked          | "revoked"
  shutdown         | "shutdown"
  full             | "full"
  idle             | "idle"
  too_long         | "too-long"
}

pub fn Notice.line(self) -> Text {
  match self {
    :ring(id, caller, why) => "* RING {id} {caller} {why}\n"
    :ringing(id, callee, role) => "* RINGING {id} {callee} {role}\n"
    :waiting(id, holder, role) => "* WAITING {id} {holder} {role}\n"
    :queued(id, caller, role) => "* QUEUED {id} {caller} {role}\n"
    :connected(id, callee, why) => "* CONNECTED {id} {callee} {why}\n"
    :unanswered(id, why) => "* UNANSWERED {id} {why}\n"
    :said(id, speaker, words) => "* SAID {id} {speaker} {words}\n"
    :ended(id, reason) => "* ENDED {id} {reason}\n"
    :resumed(id, doing, other, why) => "* RESUMED {id} {doing} {other} {why}\n"
    :redialed(id, person) => "* REDIALED {id} {person}\n"
    :news(news) => news.line()
    :bye(farewell) => "* BYE {farewell.word}\n"
  }
}

fn News.line(self) -> Text {
  match self {
    :offer(id, offer) => "* OFFER {id} {offer.describe()}\n"
    :accepted(id, offer) => "* ACCEPTED {id} {offer.describe()}\n"
    :rejected(id, offer) => "* REJECTED {id} {offer.describe()}\n"
    :extended(away, cover) => "* EXTENDED {away} {cover.describe()}\n"
    :uncovered(away, cover) => "* UNCOVERED {away} {cover.describe()}\n"
    :stand_in_left(away, description) => "* STAND-IN-LEFT {away} {description}\n"
  }
}
