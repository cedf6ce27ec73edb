// The terms that the exchange's claims are written in. None of this runs. `earlier` is the exchange
// as it was before a change.
part of exchange

// ## Conversations

spec fn Call.is_with(self, person: Person) -> Bool { person == @search.caller or person == @callee }

// Returns the call with this id if it has been answered.
spec fn Exchange.conversation(self, id: CallId) -> Call? {
  if @calls.get(id) is some(call) and call.stage is :talking { call } else { none }
}

// Whether a conversation that was going on in `earlier` still is, between the same two people.
spec fn Exchange.keeps(self, earlier: Exchange, id: CallId) -> Bool {
  earlier.conversation(id) is none or identical(@conversation(id), earlier.conversation(id))
}

// The same, unless it was with one of these people and has ended.
spec fn Exchange.keeps_unless_with(
  self,
  earlier: Exchange,
  id: CallId,
  people: Set<Person>,
) -> Bool {
  @keeps(earlier, id)
    or (not @calls.has(id)
      and earlier.calls.get(id) is some(call)
      and (people.has(call.search.caller) or people.has(call.callee)))
}

// Whether this person's end of a conversation is on another connection than it was in `earlier`.
spec fn Exchange.has_moved(self, earlier: Exchange, id: CallId, person: Person) -> Bool {
  earlier.conversation(id) is some(call)
    and call.is_with(person)
    and @conversation(id) is not none
    and @phones.session_of(person) != earlier.phones.session_of(person)
}

// Whether the other end is to be sent `REDIALED`, either just now or from an earlier time.
spec fn Exchange.has_warned(self, earlier: Exchange, id: CallId, person: Person) -> Bool {
  call = earlier.conversation(id) else return false
  other = if person == call.search.caller { call.callee } else { call.search.caller }
  notice = Notice.redialed(id, person)
  @phones.outbox_of(other) == earlier.phones.outbox_of(other) + notice.line().bytes
    or (earlier.phones.has_unsent(other, notice)
      and @phones.outbox_of(other) == earlier.phones.outbox_of(other))
}

// Whether the words have gone to the other person in the speaker's conversation, and to nobody
// else.
spec fn Exchange.has_relayed(self, earlier: Exchange, speaker: Person, words: Text) -> Bool {
  earlier.engaged.get(speaker) is some(id)
    and earlier.conversation(id) is some(call)
    and call.is_with(call.other_than(speaker))
    and call.other_than(speaker) != speaker
    and @phones.told
      == earlier.phones.told + [(call.other_than(speaker), Notice.said(id, speaker, words))]
}

// ## Routing

spec fn Present.is_known_by(self, holders: Holders) -> Bool {
  identical(holders.rota, @rota) and holders.now == @now
}

// Whether the call is neither ringing nor waiting, and is ready to be sent on.
spec fn Exchange.is_unrouted(self, id: CallId, search: Search) -> Bool {
  Int(id) <= @calls_made
    and not @calls.has(id)
    and (every caller: Person { @line.calls.get(caller)?.id != id })
    and @phones.has_phone(search.caller)
    and not @engaged.has(search.caller)
    and not search.has_rung(search.caller)
    and every person: Person { search.has_rung(person) == @phones.has_rung(id, person) }
}

// Returns the role's holder, if this call can ring them.
spec fn Exchange.ringable(
  self,
  id: CallId,
  caller: Person,
  role: RoleName,
  present: Present,
) -> Person? {
  person = (try present.rota.holder(role, present.now)).person
  is_free =
    @phones.is_dialed_in(person) and not @engaged.has(person) and not @phones.is_backed_up(person)
  if is_free and person != caller and not @phones.has_rung(id, person) { person } else { none }
}

// **The right person.** Whether the call has just rung the holder of the lowest role on the ladder
// that it could, and told the caller so. If there was none, it has ended as unanswered.
spec fn Exchange.has_routed(
  self,
  earlier: Exchange,
  id: CallId,
  caller: Person,
  ladder: [RoleName],
  present: Present,
) -> Bool {
  if @calls.get(id) is some(call) {
    call.search.caller == caller
      and call.search.ladder == ladder
      and call.stage == :ringing(present.steady + @ring_time)
      and any at in 0..ladder.size {
        earlier.ringable(id, caller, ladder[at], present) == call.callee
          and (every below in 0..at {
            earlier.ringable(id, caller, ladder[below], present) is none
          })
          and @phones.last_told(1) == (caller, Notice.ringing(id, call.callee, ladder[at]))
          and @phones.last_told(0) == (call.callee, Notice.ring(id, caller, call.why))
      }
  } else {
    (every role in ladder { earlier.ringable(id, caller, role, present) is none })
      and @phones.last_told(0) is some((person, :unanswered(ended, _)))
      and person == caller
      and ended == id
  }
}

// Whether the call has been routed, or else is a routine one that has rightly begun to wait.
spec fn Exchange.has_gone_on(
  self,
  earlier: Exchange,
  id: CallId,
  caller: Person,
  ladder: [RoleName],
  patience: Patience?,
  present: Present,
) -> Bool {
  if @line.calls.get(caller) is some(wait) and wait.id == id {
    patience == wait.patience
      and wait.search.ladder == ladder
      and @has_cause_to_wait(wait, present)
      and @has_right_stop(wait, present)
  } else {
    @has_routed(earlier, id, caller, ladder, present)
      and if @calls.get(id) is some(call) { call.patience == patience }
  }
}

spec fn Exchange.has_climbed(self, earlier: Exchange, id: CallId, present: Present) -> Bool {
  earlier.calls.get(id) is some(call)
    and @has_gone_on(earlier, id, call.search.caller, call.search.ladder, call.patience, present)
}

// ## Waiting

// Returns the role's holder, if the call could ring them once they were free.
spec fn Exchange.in_reach(self, search: Search, role: RoleName, present: Present) -> Person? {
  person = (try present.rota.holder(role, present.now)).person
  if @phones.is_dialed_in(person) and person != search.caller and not search.has_rung(person) {
    person
  } else {
    none
  }
}

// Whether the call waits for the holder of the lowest role that's in its reach.
spec fn Exchange.has_right_stop(self, wait: Wait, present: Present) -> Bool {
  ladder = wait.search.ladder
  @in_reach(wait.search, wait.stop.role, present) == wait.stop.person and any at in 0..ladder.size {
    ladder[at] == wait.stop.role
      and every below in 0..at { @in_reach(wait.search, ladder[below], present) is none }
  }
}

// Whether the call has time left, and the person that it waits for isn't free.
spec fn Exchange.has_cause_to_wait(self, wait: Wait, present: Present) -> Bool {
  present.steady < wait.patience.until
    and (@engaged.has(wait.stop.person) or @phones.is_backed_up(wait.stop.person))
}

// Whether this person's waiting call, if they have one, is where it should be. That takes a
// confirmed stop on trust.
pub spec fn Exchange.has_no_move(self, caller: Person, present: Present) -> Bool {
  if @line.calls.get(caller) is some(wait) and not @engaged.has(caller) {
    @has_cause_to_wait(wait, present)
      and (@line.is_confirmed(caller) or @has_right_stop(wait, present))
  }
}

spec fn Exchange.trusts_only_right_stops(self, present: Present) -> Bool {
  every caller: Person {
    if @line.is_confirmed(caller) and @line.calls.get(caller) is some(wait) {
      @has_right_stop(wait, present)
    }
  }
}

// ## Leaving

// Whether this person has no call left, except perhaps one that's ringing them.
spec fn Exchange.has_hung_up(self, person: Person) -> Bool {
  not @line.calls.has(person) and if @engaged.get(person) is some(id) { @is_ringing(person, id) }
}

spec fn Exchange.have_hung_up(self, people: Set<Person>) -> Bool {
  every person: Person {
    if people.has(person) { @has_hung_up(person) }
  }
}

// ## What a change leaves alone

spec fn Exchange.keeps_all_but(self, earlier: Exchange, id: CallId) -> Bool {
  every other: CallId {
    other == id or identical(@calls.get(other), earlier.calls.get(other))
  }
}

spec fn Exchange.keeps_line_but(self, earlier: Exchange, caller: Person) -> Bool {
  every other: Person {
    other == caller
      or (identical(@line.calls.get(other), earlier.line.calls.get(other))
        and @line.is_confirmed(other) == earlier.line.is_confirmed(other))
  }
}

spec fn Exchange.frees_nobody(self, earlier: Exchange) -> Bool {
  every person: Person {
    (if earlier.engaged.has(person) { @engaged.has(person) })
      and @phones.outbox_of(person).size >= earlier.phones.outbox_of(person).size
  }
}

// Whether each call was there in `earlier`, with the same caller.
spec fn Exchange.has_no_new_call(self, earlier: Exchange) -> Bool {
  every id: CallId {
    if @calls.get(id) is some(call) { earlier.calls.get(id)?.search.caller == call.search.caller }
  }
}

// Whether this call has rung this person since `earlier`.
spec fn Exchange.has_just_rung(self, earlier: Exchange, id: CallId, person: Person) -> Bool {
  @phones.has_rung(id, person) and not earlier.phones.has_rung(id, person)
}

spec fn Exchange.rings_nobody(self, earlier: Exchange) -> Bool {
  every id: CallId, person: Person {
    @phones.has_rung(id, person) == earlier.phones.has_rung(id, person)
  }
}

// Whether no other call has rung anyone, and this one has rung nobody who's leaving.
spec fn Exchange.rings_only_for(self, earlier: Exchange, id: CallId) -> Bool {
  every by: CallId, person: Person {
    if @has_just_rung(earlier, by, person) { by == id and not earlier.phones.leaving.has(person) }
  }
}

// Whether none of these people has been rung, and nobody has been rung for one of them.
spec fn Exchange.spares(self, earlier: Exchange, people: Set<Person>) -> Bool {
  every id: CallId, person: Person {
    if @has_just_rung(earlier, id, person) {
      not people.has(person)
        and earlier.calls.get(id) is some(call)
        and not people.has(call.search.caller)
    }
  }
}
