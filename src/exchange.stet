// The state that isn't saved: who is dialed in.
import shared_state { SharedState, Tx, Visitor }
import ./names { Person }
import ./phones { Phones, Session }

pub shared port Live = SharedState<Exchange>

pub type Exchange { pub readonly phones: Phones = Phones.new() }

fn Exchange.visit_tables(edit self, edit visitor: Visitor) { @phones.visit_tables(edit visitor) }

pub fn new() -> SharedState<Exchange> { shared_state.new(Exchange {}, Exchange.visit_tables) }

// ## Sessions

pub fn Exchange.join(edit self, edit tx: Tx, person: Person) -> Session {
  @phones.connect(edit tx, person)
}

pub fn Exchange.leave(edit self, session: Session) { _ = @phones.disconnect(session) }

pub fn Exchange.take_outbox(edit self, session: Session) -> Text? { @phones.take_outbox(session) }

// Passes on news of the rota. It's dropped for someone who's behind, since they can look it up.
pub fn Exchange.announce(edit self, edit tx: Tx, person: Person, notice: Str) {
  if not @phones.is_backed_up(person) { @phones.tell(edit tx, person, notice) }
}
