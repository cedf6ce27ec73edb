// The state that isn't saved: who is dialed in, and their calls. It reads the rota only to choose
// whom to ring, so nothing in the rota can affect a call that has been answered.
part exchange/sessions, exchange/vocabulary, exchange/waiting

import shared_state { SharedState, Table, Tx, Visitor }
import server/listener
import ./holders { Holders }
import ./line { Line, Patience, Wait }
import ./names { Person, RoleName }
import ./notices { CallId, Notice }
import ./phones { Phones, Session }
import ./refusal { Refusal }
import ./rota { database, Edition, Rota }
import ./search { Miss, Search, Stop }
import ./staff { Staff }

// What a person does with their phone.
pub type Action =
  | call(RoleName)
  | wait(RoleName)
  | cancel(CallId)
  | answer(CallId)
  | decline(CallId)
  | say(named: CallId?, words: Text)
  | hang_up(named: CallId?)

pub fn Action.may_free_someone(self) -> Bool { self is :decline(_) | :hang_up(_) }

// All that the exchange knows of the world outside it. Rings are timed by the steady clock, so
// setting the date can't make one last for hours.
pub data Present {
  rota: Frozen<Rota>,
  edition: Edition,
  staff: Staff,
  now: Moment,
  steady: MonotonicTime,
  leaving: Set<Person> = Set(),  // everyone who's being cut off together
}

pub fn Present.current() -> Present {
  (rota, now) = (database.state(), Clock.now())
  Present {
    edition: rota.edition(now),
    rota,
    staff: staff.current(),
    now,
    steady: Clock.monotonic(),
  }
}

type Stage = ringing(until: MonotonicTime) | talking

// `callee` is who's being rung or has answered, and `why` is how the call got to them. Only a
// routine call has `patience`.
data Call { search: Search, callee: Person, why: Text, stage: Stage, patience: Patience? }

fn Call.other_than(self, person: Person) -> Person {
  if person == @callee { @search.caller } else { @callee }
}

pub shared port Live = SharedState<Exchange>

pub type Exchange {
  pub readonly phones: Phones = Phones.new(),
  pub readonly line: Line = Line.new(),  // These aren't in `calls`, and engage nobody.
  ring_time: Duration,
  wait_time: Duration,
  calls_made: Int = 0,
  calls: Table<CallId, Call> = Table(),
  engaged: Table<Person, CallId> = Table(),  // the caller and the callee of each call
}
  claim every id: CallId {
    if @calls.has(id) { Int(id) <= @calls_made }
  }
  // The record of who's on which call is right, so nobody is on two at once.
  claim every id: CallId {
    if @calls.get(id) is some(call) {
      @engaged.get(call.search.caller) == id
        and @engaged.get(call.callee) == id
        and call.callee != call.search.caller
    }
  }
  claim every person: Person {
    if @engaged.get(person) is some(id) { @calls.get(id) is some(call) and call.is_with(person) }
  }
  // Both ends of a call are dialed in.
  claim every person: Person {
    if @engaged.has(person) { @phones.is_connected(person) }
  }
  // A call's search knows just which phones it has rung, and a new call's number has rung none.
  claim every id: CallId, person: Person {
    if @calls.get(id) is some(call) { call.search.has_rung(person) == @phones.has_rung(id, person) }
  }
  claim every id: CallId {
    if @calls.get(id) is some(call) {
      @phones.has_rung(id, call.callee) and not @phones.has_rung(id, call.search.caller)
    }
  }
  claim every id: CallId, person: Person {
    if @phones.has_rung(id, person) { Int(id) <= @calls_made }
  }
  // Nobody has two routine calls, so one that goes back to waiting can't replace another.
  claim every id: CallId {
    if @calls.get(id) is some(call) and call.patience is not none {
      not @line.calls.has(call.search.caller)
    }
  }
  // A waiting call's caller is dialed in, its number is its own, and it knows whom it has rung.
  claim every caller: Person {
    if @line.calls.get(caller) is some(wait) {
      @phones.is_connected(caller)
        and Int(wait.id) <= @calls_made
        and not @calls.has(wait.id)
        and not wait.search.has_rung(caller)
    }
  }
  claim every caller: Person, other: Person {
    if @line.calls.get(caller) is some(wait) and @line.calls.get(other)?.id == wait.id {
      other == caller
    }
  }
  claim every caller: Person, person: Person {
    if @line.calls.get(caller) is some(wait) {
      wait.search.has_rung(person) == @phones.has_rung(wait.id, person)
    }
  }
  // **Never cut off.** Whatever the time is and whatever the rota says, every conversation goes on.
  // `act`, `leave` and `cut_off` each say how one of its own two people can end it.
  claim every pub method except [act, leave, cut_off] {
    every id: CallId { @keeps(old self, id) }
  }
  // **No silent moves.** If a conversation goes on over a new connection, the other person is told.
  claim every pub method {
    every id: CallId, person: Person {
      if @has_moved(old self, id, person) { @has_warned(old self, id, person) }
    }
  }
  // Nobody loses their phone, except as `join`, `leave` and `cut_off` say.
  claim every method except [join, leave, cut_off] {
    every person: Person {
      @phones.session_of(person) == (old @phones).session_of(person)
    }
  }

fn Exchange.visit_tables(edit self, edit visitor: Visitor) {
  @phones.visit_tables(edit visitor)
  @line.visit_tables(edit visitor)
  @calls.visit(edit visitor)
  @engaged.visit(edit visitor)
}

pub fn new(ring_time: Duration, wait_time: Duration) -> SharedState<Exchange> {
  shared_state.new(Exchange { ring_time, wait_time }, Exchange.visit_tables)
}

// ## Calls

// Returns the reply.
pub fn Exchange.act(
  edit self,
  edit tx: Tx,
  session: Session,
  action: Action,
  present: Present,
) -> Text {
  // **Nobody jumps the line.** The calls in it have all had their turns before a new one is placed.
  proved require if action is :wait(_) {
    every caller: Person { @has_no_move(caller, present) }
  }

  // The only action that ends a conversation is hanging up on one's own.
  claim every id: CallId {
    @keeps(old self, id)
      or (action is :hang_up(_)
        and (old @phones).is_current(session)
        and (old @calls).get(id) is some(call)
        and call.is_with(session.person))
  }

  // **Never the wrong call.** Hanging up by number touches no other call, even one that's waiting.
  claim if action is :hang_up(some(id)) {
    @keeps_all_but(old self, id) and identical(@line, old @line)
  }

  // It works just on the call that one is in, unless that's still ringing one's own phone.
  claim if action is :hang_up(some(id)) {
    succeeds
        == ((old @phones).is_current(session)
          and (old @engaged).get(session.person) == id
          and not (old self).is_ringing(session.person, id))
      and if succeeds { not @calls.has(id) } else { identical(self, old self) }
  }

  // Anyone who's free can call any role, and the call starts on that role's ladder.
  claim if action is :call(role) {
    succeeds
      == ((old @phones).is_current(session)
        and present.rota.schedule.roles.has(role)
        and not (old @engaged).has(session.person))
  }

  claim if succeeds and action is :call(role) {
    @has_routed(
      old self,
      CallId(@calls_made),
      session.person,
      present.rota.schedule.ladder(role),
      present,
    )
  }

  // They can place a routine call too, unless they already have one waiting.
  claim if action is :wait(role) {
    succeeds
      == ((old @phones).is_current(session)
        and present.rota.schedule.roles.has(role)
        and not (old @engaged).has(session.person)
        and not (old @line).calls.has(session.person))
  }

  claim if succeeds and action is :wait(role) {
    @has_gone_on(
      old self,
      CallId(@calls_made),
      session.person,
      present.rota.schedule.ladder(role),
      Patience { placed: present.now, until: present.steady + @wait_time },
      present,
    )
  }

  // Whoever is being rung can answer or decline, and nobody else can.
  claim if action is :answer(id) | :decline(id) {
    succeeds == ((old @phones).is_current(session) and (old self).is_ringing(session.person, id))
  }

  claim if succeeds and action is :decline(id) { @has_climbed(old self, id, present) }
  claim if succeeds and action is :answer(id) {
    (old @calls).get(id) is some(call)
      and identical(@conversation(id), some(Call { ..call, stage: :talking }))
      and @phones.told
        == (old @phones).told
          + [(call.search.caller, Notice.connected(id, session.person, call.why))]
  }

  claim if succeeds and action is :say(_, words) { @has_relayed(old self, session.person, words) }

  // **Never the wrong doctor.** Words get through just if one is in a conversation, it's the one
  // that they name, if any, and the other person isn't behind. Otherwise nobody gets anything.
  claim if action is :say(named, _) {
    succeeds
        == ((old @phones).is_current(session)
          and (old @engaged).get(session.person) is some(id)
          and (named is none or named == id)
          and (old self).conversation(id) is some(call)
          and not (old @phones).is_backed_up(call.other_than(session.person)))
      and (succeeds or identical(self, old self))
  }

  // A request can be held up behind notices, and by then may be about a call that's long over.
  if not @phones.is_current(session) { fail Refusal.replaced }
  me = session.person
  match action {
    :call(role) => return "OK {@place_call(edit tx, me, role, none, present)}"
    :wait(role) => {
      patience = Patience { placed: present.now, until: present.steady + @wait_time }
      return "OK {@place_call(edit tx, me, role, patience, present)}"
    }
    :cancel(id) => {
      if @line.calls.get(me)?.id != id { fail Refusal.not_waiting }
      @line.remove(me)
    }
    :answer(id) => @answer(edit tx, me, id)
    :decline(id) => {
      if not @is_ringing(me, id) { fail Refusal.not_ringing }
      @climb(edit tx, id, :declined, present)
    }
    :say(named, words) => @say(edit tx, me, @own_call(me, named), words)
    :hang_up(named) => {
      // A new ring may cross with the end of the last call, so hanging up never declines one.
      id = @own_call(me, named)
      if @is_ringing(me, id) { fail Refusal.no_call }
      @end(edit tx, id, me, "hung-up")
    }
  }

  "OK"
}

// Returns the call that this person is in, unless they've named another.
fn Exchange.own_call(self, me: Person, named: CallId?) -> CallId {
  id = @engaged.get(me) else fail Refusal.no_call
  if named is not none and named != id { fail Refusal.other_call }
  id
}

fn Exchange.place_call(
  edit self,
  edit tx: Tx,
  me: Person,
  role: RoleName,
  patience: Patience?,
  present: Present,
) -> CallId {
  proved require @phones.is_connected(me)
  claim succeeds
    == (present.rota.schedule.roles.has(role)
      and not (old @engaged).has(me)
      and (patience is none or not (old @line).calls.has(me)))
  claim if succeeds {
    result == CallId(@calls_made)
      and @has_gone_on(old self, result, me, present.rota.schedule.ladder(role), patience, present)
  }

  present.rota.schedule.check_role(role)
  if @engaged.has(me) { fail Refusal.busy }
  if patience is not none and @line.calls.has(me) { fail Refusal.busy }
  @calls_made += 1
  id = CallId(@calls_made)
  var holders = Holders(present.rota, present.now)
  @route(
    edit tx,
    edit holders,
    id,
    Search(me, present.rota.schedule.ladder(role)),
    patience,
    present,
  )
  id
}

fn Exchange.is_dialed_in(self, person: Person, present: Present) -> Bool {
  @phones.is_connected(person) and not present.leaving.has(person)
}

fn Exchange.obstacle(self, person: Person, present: Present) -> Miss? {
  if not @is_dialed_in(person, present) {
    return if present.staff.has(person) { :offline } else { :left }
  }

  if @is_busy(person) { :busy } else { none }
}

fn Exchange.is_busy(self, person: Person) -> Bool {
  @engaged.has(person) or @phones.is_backed_up(person)
}

// Rings the next person, or tells the caller that there's nobody left.
fn Exchange.ring_next(
  edit self,
  edit tx: Tx,
  edit holders: Holders,
  id: CallId,
  take search: Search,
  patience: Patience?,
  present: Present,
) {
  proved require @is_unrouted(id, search) and present.is_known_by(holders)
  proved require patience is none or not @line.calls.has(search.caller)
  claim @keeps_all_but(old self, id)
  claim @calls_made == old @calls_made
  claim @has_routed(old self, id, (old search).caller, (old search).ladder, present)
  claim if @calls.get(id) is some(call) { call.patience == patience }
  claim identical(@line, old @line) and @frees_nobody(old self)
  claim @rings_only_for(old self, id, present)

  route = search.advance(edit holders, person => @obstacle(person, present))
  why = route.explain()
  target = route.target else return @phones.tell(edit tx, search.caller, :unanswered(id, why))

  callee = target.holder.person
  @phones.tell(edit tx, search.caller, :ringing(id, callee, target.role))
  @phones.tell(edit tx, callee, :ring(id, search.caller, why))
  @engaged.put(search.caller, id)
  @engaged.put(callee, id)
  @calls.put(id, Call {
    search,
    callee,
    why,
    stage: :ringing(present.steady + @ring_time),
    patience,
  })
}

// Takes a call out of the exchange, which frees both of its people.
fn Exchange.release(edit self, id: CallId) {
  call = @calls.at(id)
  @engaged.remove(call.search.caller)
  @engaged.remove(call.callee)
  @calls.remove(id)
}

// Stops ringing the callee, and moves on.
fn Exchange.climb(edit self, edit tx: Tx, id: CallId, miss: Miss, present: Present) {
  claim @keeps_all_but(old self, id)
  claim not @engaged.has((old @calls).at(id).callee)
  claim @keeps_line_but(old self, (old @calls).at(id).search.caller)
  claim @phones.has_rung(id, (old @calls).at(id).callee)
  claim @has_climbed(old self, id, present)
  claim @rings_only_for(old self, id, present)

  var call = copy @calls.at(id)
  call.search.record_miss(call.callee, miss)
  @release(id)

  // That frees only the caller and someone who's been rung, so the call can ring nobody new.
  prove every role: RoleName {
    @ringable(id, call.search.caller, role, present)
      == (old self).ringable(id, call.search.caller, role, present)
  }

  var holders = Holders(present.rota, present.now)
  @route(edit tx, edit holders, id, call.search, call.patience, present)
}

fn Exchange.is_ringing(self, person: Person, id: CallId) -> Bool {
  claim result
    == (@engaged.get(person) == id and @phones.has_rung(id, person) and @conversation(id) is none)

  @calls.get(id) is some(call) and call.callee == person and call.stage is :ringing(_)
}

fn Exchange.answer(edit self, edit tx: Tx, me: Person, id: CallId) {
  if not @is_ringing(me, id) { fail Refusal.not_ringing }
  call = Call { ..@calls.at(id), stage: :talking }
  @phones.tell(edit tx, call.search.caller, :connected(id, me, call.why))
  @calls.put(id, call)
}

fn Exchange.say(edit self, edit tx: Tx, me: Person, id: CallId, words: Text) {
  proved require @engaged.get(me) == id
  claim if succeeds { @has_relayed(old self, me, words) }

  if @calls.at(id).stage is not :talking { fail Refusal.no_call }
  listener = @calls.at(id).other_than(me)
  if @phones.is_backed_up(listener) { fail Refusal.too_fast }
  @phones.tell(edit tx, listener, :said(id, me, words))
}

fn Exchange.end(edit self, edit tx: Tx, id: CallId, by: Person, reason: Str) {
  claim @keeps_all_but(old self, id) and not @calls.has(id)

  other = @calls.at(id).other_than(by)
  @release(id)
  @phones.tell(edit tx, other, :ended(id, reason))
}

// ## Unanswered calls

// Waiting calls can begin to ring together, and then they keep their order when the rings end.
pub fn Exchange.ring_deadlines(self) -> List<(CallId, MonotonicTime)> {
  @calls.keys()
    .filter_map(id => if @calls.at(id).stage is :ringing(until) { (id, until) } else { none })
    .sorted_by(((id, until)) => (until, Int(id)))
}

// Does nothing if the call has been answered, has ended or has moved on in the meantime.
pub fn Exchange.time_out(edit self, edit tx: Tx, id: CallId, present: Present) {
  claim if (old @calls).get(id)?.stage is some(:ringing(until)) and until <= present.steady {
    @has_climbed(old self, id, present)
  } else {
    identical(self, old self)
  }

  call = @calls.get(id) else return
  if call.stage is :ringing(until) and until <= present.steady {
    @phones.tell(edit tx, call.callee, :ended(id, "no-answer"))
    @climb(edit tx, id, :no_answer, present)
  }
}
