// The state that isn't saved: who is dialed in, and their calls. It reads the rota only to choose
// whom to ring, so nothing in the rota can affect a call that has been answered. This file has the
// state and the rules that it always keeps, and its parts have the ways in which it changes.
part exchange/actions, exchange/routing, exchange/sessions, exchange/vocabulary, exchange/waiting

import shared_state { SharedState, Table, Tx, Visitor }
import server/listener
import ./holders { Holders }
import ./line { Line, Patience, Wait }
import ./names { Person, RoleName }
import ./notices { CallId, News, Notice }
import ./phones { Phones, Session }
import ./refusal { Refusal }
import ./rota { database, Edition, Rota }
import ./search { Miss, Search, Stop }
import ./staff { Staff }

// All that the exchange knows of the world outside it. Rings are timed by the steady clock, so
// setting the date can't make one last for hours.
pub data Present {
  rota: Frozen<Rota>,
  edition: Edition,
  staff: Staff,
  now: Moment,
  steady: MonotonicTime,
}

pub fn Present.current() -> Present {
  (rota, now) = (database.state(), Clock.now())
  Present {
    edition: rota.edition(now),
    rota,
    staff: staff.current(),
    now,
    steady: Clock.monotonic(),
  }
}

type Stage = ringing(until: MonotonicTime) | talking

// `callee` is who's being rung or has answered, and `why` is how the call got to them. Only a
// routine call has `patience`.
data Call { search: Search, callee: Person, why: Text, stage: Stage, patience: Patience? }

fn Call.other_than(self, person: Person) -> Person {
  if person == @callee { @search.caller } else { @callee }
}

pub shared port Live = SharedState<Exchange>

pub type Exchange {
  pub readonly phones: Phones = Phones.new(),
  pub readonly line: Line = Line.new(),  // These aren't in `calls`, and engage nobody.
  ring_time: Duration,
  wait_time: Duration,
  calls_made: Int = 0,
  calls: Table<CallId, Call> = Table(),
  engaged: Table<Person, CallId> = Table(),  // the caller and the callee of each call
}
  claim every id: CallId {
    if @calls.has(id) { Int(id) <= @calls_made }
  }
  // The record of who's on which call is right, so nobody is on two at once.
  claim every id: CallId {
    if @calls.get(id) is some(call) {
      @engaged.get(call.search.caller) == id
        and @engaged.get(call.callee) == id
        and call.callee != call.search.caller
    }
  }
  claim every person: Person {
    if @engaged.get(person) is some(id) { @calls.get(id) is some(call) and call.is_with(person) }
  }
  // Both ends of a call are dialed in.
  claim every person: Person {
    if @engaged.has(person) { @phones.has_phone(person) }
  }
  // A call's search knows just which phones it has rung, and a new call's number has rung none.
  claim every id: CallId, person: Person {
    if @calls.get(id) is some(call) { call.search.has_rung(person) == @phones.has_rung(id, person) }
  }
  claim every id: CallId {
    if @calls.get(id) is some(call) {
      @phones.has_rung(id, call.callee) and not @phones.has_rung(id, call.search.caller)
    }
  }
  claim every id: CallId, person: Person {
    if @phones.has_rung(id, person) { Int(id) <= @calls_made }
  }
  // Nobody has two routine calls, so one that goes back to waiting can't replace another.
  claim every id: CallId {
    if @calls.get(id) is some(call) and call.patience is not none {
      not @line.calls.has(call.search.caller)
    }
  }
  // A waiting call's caller is dialed in, its number is its own, and it knows whom it has rung.
  claim every caller: Person {
    if @line.calls.get(caller) is some(wait) {
      @phones.has_phone(caller)
        and Int(wait.id) <= @calls_made
        and not @calls.has(wait.id)
        and not wait.search.has_rung(caller)
    }
  }
  claim every caller: Person, other: Person {
    if @line.calls.get(caller) is some(wait) and @line.calls.get(other)?.id == wait.id {
      other == caller
    }
  }
  claim every caller: Person, person: Person {
    if @line.calls.get(caller) is some(wait) {
      wait.search.has_rung(person) == @phones.has_rung(wait.id, person)
    }
  }
  // **Never cut off.** Whatever the time is and whatever the rota says, every conversation goes on.
  // `act`, `leave` and `cut_off` each say how one of its own two people can end it.
  claim every pub method except [act, leave, cut_off] {
    every id: CallId { @keeps(old self, id) }
  }
  // **No silent moves.** If a conversation goes on over a new connection, the other person is told.
  claim every pub method {
    every id: CallId, person: Person {
      if @has_moved(old self, id, person) { @has_warned(old self, id, person) }
    }
  }
  // Nobody loses their phone, except as these say. The last two are steps of `leave` and `cut_off`.
  claim every method except [join, leave, cut_off, take_phone, take_phones] {
    every person: Person {
      @phones.session_of(person) == (old @phones).session_of(person)
    }
  }
  // Nobody stays half cut off, so between changes everyone who has a phone is dialed in.
  claim every pub method {
    if (old @phones).leaving.is_empty() { @phones.leaving.is_empty() }
  }

fn Exchange.visit_tables(edit self, edit visitor: Visitor) {
  @phones.visit_tables(edit visitor)
  @line.visit_tables(edit visitor)
  @calls.visit(edit visitor)
  @engaged.visit(edit visitor)
}

pub fn new(ring_time: Duration, wait_time: Duration) -> SharedState<Exchange> {
  shared_state.new(Exchange { ring_time, wait_time }, Exchange.visit_tables)
}

fn Exchange.is_ringing(self, person: Person, id: CallId) -> Bool {
  claim result
    == (@engaged.get(person) == id and @phones.has_rung(id, person) and @conversation(id) is none)

  @calls.get(id) is some(call) and call.callee == person and call.stage is :ringing(_)
}

// Takes a call out of the exchange, which frees both of its people.
fn Exchange.release(edit self, id: CallId) {
  call = @calls.at(id)
  @engaged.remove(call.search.caller)
  @engaged.remove(call.callee)
  @calls.remove(id)
}

// ## Notices

pub fn Exchange.take_outbox(edit self, session: Session) -> Text? { @phones.take_outbox(session) }

// Someone who's 64 KB behind misses the news. They can look it up.
pub fn Exchange.tell_unless_behind(edit self, edit tx: Tx, person: Person, news: News) {
  if not @phones.is_backed_up(person) { @phones.tell(edit tx, person, :news(news)) }
}

// This mustn't be used for news that other people can send without limit.
pub fn Exchange.tell_even_if_behind(edit self, edit tx: Tx, person: Person, news: News) {
  @phones.tell(edit tx, person, :news(news))
}
