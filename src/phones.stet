// Who is dialed in, and what each of them has yet to be sent. Only a connection's own task writes
// to its socket, so a slow client holds up nobody else.
import shared_state { Table, Tx, Visitor }
import tasks
import ./names { Person }
import ./notices { CallId, Notice }

const max_backlog = 64 << 10

const outbox_changed = tasks.Notify.new()

pub fn wake_key(person: Person) -> tasks.Notify { outbox_changed.derive_from_text(person) }

// One connection of one person. When they dial in again, the new session takes over their phone.
pub data Session { person: Person, number: Int }

data Phone { session: Int, outbox: Text = "" }

pub type Phones {
  pub readonly sessions: Int = 0,  // how many there have been
  connected: Table<Person, Phone> = Table(),
  pub readonly leaving: Set<Person> = Set(),  // empty, except in the middle of `Exchange.cut_off`
  pub readonly told: ProofOnly<List<(Person, Notice)>> = proof_only([]),  // every notice so far
}
  // Only `tell` adds to what someone is to be sent, and none of it is lost while they're dialed in.
  claim every method except [tell] { @told == old @told }
  claim every method except [tell, take_outbox, disconnect] {
    every person: Person { @outbox_of(person) == (old self).outbox_of(person) }
  }
  claim every person: Person {
    if @session_of(person) is some(number) { number <= @sessions }
  }

// The number of the session that has this person's phone.
pub spec fn Phones.session_of(self, person: Person) -> Int? { @connected.get(person)?.session }

// Claims use this for someone who may be leaving. Code only ever asks `is_dialed_in`.
pub spec fn Phones.has_phone(self, person: Person) -> Bool { @session_of(person) is not none }

pub spec fn Phones.outbox_of(self, person: Person) -> [u8] {
  if @connected.get(person) is some(phone) { phone.outbox.bytes } else { [] }
}

// Returns the latest notice and who it was for, or the one that many before it.
pub spec fn Phones.last_told(self, back: Int) -> (Person, Notice)? {
  @told.get(@told.size - 1 - back)
}

// Whether this call has ever made this person's phone ring.
pub spec fn Phones.has_rung(self, id: CallId, person: Person) -> Bool {
  any entry in @told {
    entry.0 == person and entry.1 is :ring(by, _, _) and by == id
  }
}

pub fn Phones.new() -> Phones { Phones {} }

pub fn Phones.visit_tables(edit self, edit visitor: Visitor) { @connected.visit(edit visitor) }

pub fn Phones.connect(edit self, edit tx: Tx, person: Person) -> Session {
  claim every other: Person {
    other == person or @session_of(other) == (old self).session_of(other)
  }

  @sessions += 1
  @connected.get_or_insert(person, Phone { session: @sessions }).session = @sessions
  tx.wake_all(wake_key(person))  // so that an earlier session sees that it's been replaced
  Session { person, number: @sessions }
}

pub fn Phones.disconnect(edit self, edit tx: Tx, person: Person) {
  claim @session_of(person) is none
  claim every other: Person {
    other == person
      or (@session_of(other) == (old self).session_of(other)
        and @outbox_of(other) == (old self).outbox_of(other))
  }

  @connected.remove(person)
  tx.wake_all(wake_key(person))  // in case their connection is still open
}

// These people stop counting as dialed in together, though they're disconnected one at a time.
pub fn Phones.set_leaving(edit self, take people: Set<Person>) { @leaving = people }

pub fn Phones.clear_leaving(edit self) {
  claim @leaving.is_empty()

  @leaving = Set()
}

pub fn Phones.is_current(self, session: Session) -> Bool {
  claim result == (@session_of(session.person) == session.number)

  @connected.get(session.person)?.session == session.number
}

pub fn Phones.is_dialed_in(self, person: Person) -> Bool {
  claim result == (@has_phone(person) and not @leaving.has(person))

  @connected.has(person) and not @leaving.has(person)
}

pub fn Phones.everyone(self) -> Set<Person> { Set.of(@connected.keys()) }

// Whatever others can send without limit has to wait or be dropped while this is true. Then nobody
// can fill the server's memory, or get someone else disconnected, by flooding them.
pub fn Phones.is_backed_up(self, person: Person) -> Bool {
  claim result == (@outbox_of(person).size >= 65_536)

  @connected.get(person) is some(phone) and phone.outbox.size >= max_backlog
}

// Whether they have yet to be sent this notice. Someone's words that only quote it don't count.
pub fn Phones.has_unsent(self, person: Person, notice: Notice) -> Bool {
  claim if result { @outbox_of(person).contains(notice.line().bytes) }

  phone = @connected.get(person) else return false
  phone.outbox.starts_with(notice.line()) or phone.outbox.contains("\n{notice.line()}")
}

// Does nothing if they aren't dialed in.
pub fn Phones.tell(edit self, edit tx: Tx, person: Person, notice: Notice) {
  // **Never twice.** Whatever sends a ring has to show that this call hasn't rung this phone
  // before.
  proved require if notice is :ring(id, _, _) { not @has_rung(id, person) }

  claim @told == old @told + [(person, notice)]
  claim every id: CallId, anyone: Person {
    @has_rung(id, anyone)
      == ((old self).has_rung(id, anyone)
        or (anyone == person and notice is :ring(by, _, _) and by == id))
  }

  claim if @has_phone(person) {
    @outbox_of(person) == (old self).outbox_of(person) + notice.line().bytes
  }

  claim every other: Person {
    other == person or @outbox_of(other) == (old self).outbox_of(other)
  }

  claim every anyone: Person { @session_of(anyone) == (old self).session_of(anyone) }

  @told = proof_only(@told + [(person, notice)])
  edit phone = @connected.get_to_edit(person) else return
  phone.outbox.add(notice.line())
  tx.wake_all(wake_key(person))
}

pub fn Phones.has_news(self, session: Session) -> Bool {
  not @is_current(session) or @connected.at(session.person).outbox != ""
}

// Returns none if the session no longer has the phone.
pub fn Phones.take_outbox(edit self, session: Session) -> Text? {
  if not @is_current(session) { return none }
  replace(edit @connected.at_to_edit(session.person).outbox, "")
}
