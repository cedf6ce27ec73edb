// What a phone is told without having asked.
import ./names { Person, RoleName }

pub type CallId = distinct Int

pub type Notice =
  | ring(id: CallId, caller: Person, why: Text)
  | ringing(id: CallId, callee: Person, role: RoleName)
  | waiting(id: CallId, holder: Person, role: RoleName)
  | queued(id: CallId, caller: Person, role: RoleName)
  | connected(id: CallId, callee: Person, why: Text)
  | unanswered(id: CallId, why: Text)
  | said(id: CallId, speaker: Person, words: Text)
  | ended(id: CallId, reason: Text)
  | resumed(id: CallId, doing: Text, other: Person, why: Text)
  | redialed(id: CallId, person: Person)
  | rota_news(Text)

pub fn Notice.line(self) -> Text {
  match self {
    :ring(id, caller, why) => "* RING {id} {caller} {why}\n"
    :ringing(id, callee, role) => "* RINGING {id} {callee} {role}\n"
    :waiting(id, holder, role) => "* WAITING {id} {holder} {role}\n"
    :queued(id, caller, role) => "* QUEUED {id} {caller} {role}\n"
    :connected(id, callee, why) => "* CONNECTED {id} {callee} {why}\n"
    :unanswered(id, why) => "* UNANSWERED {id} {why}\n"
    :said(id, speaker, words) => "* SAID {id} {speaker} {words}\n"
    :ended(id, reason) => "* ENDED {id} {reason}\n"
    :resumed(id, doing, other, why) => "* RESUMED {id} {doing} {other} {why}\n"
    :redialed(id, person) => "* REDIALED {id} {person}\n"
    :rota_news(news) => "* {news}\n"
  }
}
