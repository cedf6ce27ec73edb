// Who is dialed in, and what each of them has yet to be sent. Only a connection's own task writes
// to its socket, so a slow client holds up nobody else.
import shared_state { Table, Tx, Visitor }
import tasks
import ./names { Person }

const max_backlog = 64 << 10

const outbox_changed = tasks.Notify.new()

pub fn wake_key(person: Person) -> tasks.Notify { outbox_changed.derive_from_text(person) }

// One connection of one person. When they dial in again, the new session takes over their phone.
pub data Session { person: Person, number: Int }

data Phone { session: Int, outbox: Text = "" }

pub type Phones {
  pub readonly sessions: Int = 0,  // how many there have been
  connected: Table<Person, Phone> = Table(),
}
  claim every person: Person {
    if @session_of(person) is some(number) { number <= @sessions }
  }

// The number of the session that has this person's phone.
pub spec fn Phones.session_of(self, person: Person) -> Int? { @connected.get(person)?.session }

pub fn Phones.new() -> Phones { Phones {} }

pub fn Phones.visit_tables(edit self, edit visitor: Visitor) { @connected.visit(edit visitor) }

pub fn Phones.connect(edit self, edit tx: Tx, person: Person) -> Session {
  @sessions += 1
  @connected.get_or_insert(person, Phone { session: @sessions }).session = @sessions
  tx.wake_all(wake_key(person))  // so that an earlier session sees that it's been replaced
  Session { person, number: @sessions }
}

pub fn Phones.disconnect(edit self, person: Person) { @connected.remove(person) }

pub fn Phones.is_current(self, session: Session) -> Bool {
  @connected.get(session.person)?.session == session.number
}

pub fn Phones.is_connected(self, person: Person) -> Bool { @connected.has(person) }

pub fn Phones.everyone(self) -> Set<Person> { Set.of(@connected.keys()) }

// Whatever others can send without limit has to wait or be dropped while this is true. Then nobody
// can fill the server's memory, or get someone else disconnected, by flooding them.
pub fn Phones.is_backed_up(self, person: Person) -> Bool {
  @connected.get(person) is some(phone) and phone.outbox.size >= max_backlog
}

// Does nothing if they aren't dialed in.
pub fn Phones.tell(edit self, edit tx: Tx, person: Person, notice: Str) {
  edit phone = @connected.get_to_edit(person) else return
  phone.outbox.add("* {notice}\n")
  tx.wake_all(wake_key(person))
}

pub fn Phones.has_news(self, session: Session) -> Bool {
  not @is_current(session) or @connected.at(session.person).outbox != ""
}

// Returns none if the session has been replaced.
pub fn Phones.take_outbox(edit self, session: Session) -> Text? {
  if not @is_current(session) { return none }
  replace(edit @connected.at_to_edit(session.person).outbox, "")
}
