// Dialing in, dropping out and being cut off, and what each does to a person's calls.
part of exchange

// A phone that roams may dial in before its old connection is seen to be dead. It keeps its calls.
pub fn Exchange.join(edit self, edit tx: Tx, person: Person) -> Session {
  // Every call is just as it was, even one that's still ringing or waiting.
  claim identical(@calls, old @calls) and identical(@line.calls, (old @line).calls)

  // The new session has the phone. It's none of the old ones, so they can no longer act or leave.
  claim result.person == person and @phones.is_current(result)
  claim @phones.sessions == result.number and result.number > (old @phones).sessions
  claim every other: Person {
    other == person or @phones.session_of(other) == (old @phones).session_of(other)
  }

  session = @phones.connect(edit tx, person)
  @line.note_arrival(person)
  if @engaged.get(person) is some(id) {
    call = @calls.at(id)
    doing = match call.stage {
      :talking => "talking"
      :ringing(_) => if person == call.callee { "rung-by" } else { "calling" }
    }

    other = call.other_than(person)
    @phones.tell(edit tx, person, :resumed(id, doing, other, call.why))

    // Words may have been lost with the old connection. The warning goes even to someone who's
    // behind, so just one waits at a time, or dialing in over and over could fill the memory.
    warning = Notice.redialed(id, person)
    if call.stage is :talking and not @phones.has_unsent(other, warning) {
      @phones.tell(edit tx, other, warning)
    }
  }

  @repeat_waiting(edit tx, person)
  session
}

// One connection has ended.
pub fn Exchange.leave(edit self, edit tx: Tx, session: Session, present: Present) {
  // It ends no conversation but this person's own, and takes away nobody else's phone.
  claim every id: CallId { @keeps_unless_with(old self, id, Set.of([session.person])) }
  claim every other: Person {
    other == session.person or @phones.session_of(other) == (old @phones).session_of(other)
  }

  // When a connection that has been replaced ends, nothing happens.
  claim if (old @phones).is_current(session) {
    not @phones.has_phone(session.person)
  } else {
    identical(self, old self)
  }

  // A call that was ringing this phone moves on.
  claim every id: CallId {
    if (old @phones).is_current(session) and (old self).is_ringing(session.person, id) {
      @has_climbed(old self, id, present)
    }
  }

  claim @spares(old self, Set.of([session.person])) and @has_no_new_call(old self)

  if not @phones.is_current(session) { return }
  @hang_up_everything(edit tx, session.person)
  spec hung_up = self
  @take_phone(edit tx, session.person, present)

  prove every id: CallId {
    if (old self).is_ringing(session.person, id) { @has_climbed(old self, id, present) }
  } by {
    prove @has_climbed(hung_up, id, present)
    caller = (old @calls).at(id).search.caller
    prove every role: RoleName {
      hung_up.ringable(id, caller, role, present) == (old self).ringable(id, caller, role, present)
    }
  }
}

// Takes away all these people's phones at once.
pub fn Exchange.cut_off(edit self, edit tx: Tx, people: Set<Person>, present: Present) {
  // **Nobody is rung on their way out,** and nor is anyone rung for them.
  claim @spares(old self, people)

  // Just those people lose their phones, and just their conversations end.
  claim every person: Person {
    @phones.session_of(person)
      == if people.has(person) { none } else { (old @phones).session_of(person) }
  }

  claim every id: CallId { @keeps_unless_with(old self, id, people) }

  // They all hang up first, so a call that then climbs finds free whoever they were in calls with.
  @phones.set_leaving(people)
  @hang_up_together(edit tx, people)
  @take_phones(edit tx, people, present)
  @phones.clear_leaving()
}

fn Exchange.hang_up_together(edit self, edit tx: Tx, people: Set<Person>) {
  claim @have_hung_up(people) and @rings_nobody(old self) and @has_no_new_call(old self)
  claim every id: CallId { @keeps_unless_with(old self, id, people) }

  order = people.keys()
  prove every person: Person { order.has(person) == people.has(person) }
  for done, person in order {
    invariant every anyone: Person {
      if order[..done].has(anyone) { @has_hung_up(anyone) }
    }

    invariant @rings_nobody(old self) and @has_no_new_call(old self)
    invariant every id: CallId { @keeps_unless_with(old self, id, people) }

    prove people.has(person)
    @hang_up_everything(edit tx, person)
  }
}

// The calls that are ringing these people move on, lowest number first.
fn Exchange.take_phones(edit self, edit tx: Tx, people: Set<Person>, present: Present) {
  proved require identical(@phones.leaving, people) and @have_hung_up(people)
  claim @spares(old self, people) and @has_no_new_call(old self)
  claim every id: CallId { @keeps(old self, id) }
  claim every person: Person {
    @phones.session_of(person)
      == if people.has(person) { none } else { (old @phones).session_of(person) }
  }

  var order = people.keys()
  order.sort_by_int(person => if @engaged.get(person) is some(id) { Int(id) } else { 0 })
  prove every person: Person { order.has(person) == people.has(person) }
  for done, person in order {
    invariant identical(@phones.leaving, people) and @have_hung_up(people)
    invariant @spares(old self, people) and @has_no_new_call(old self)
    invariant every anyone: Person {
      @phones.session_of(anyone)
        == if order[..done].has(anyone) { none } else { (old @phones).session_of(anyone) }
    }

    @take_phone(edit tx, person, present)
  }
}

// The first half of dropping out. It ends all of this person's calls, except one that's ringing
// them.
fn Exchange.hang_up_everything(edit self, edit tx: Tx, person: Person) {
  claim @has_hung_up(person)
  claim every other: Person {
    if (old self).has_hung_up(other) { @has_hung_up(other) }
  }

  claim if (old @engaged).get(person) is some(id) and not (old self).is_ringing(person, id) {
    @keeps_all_but(old self, id) and not @calls.has(id)
  } else {
    identical(self, Exchange { ..old self, line: @line })
  }

  claim @rings_nobody(old self)

  @line.remove(person)
  if @engaged.get(person) is some(id) and not @is_ringing(person, id) {
    @end(edit tx, id, person, "dropped")
  }
}

// The second half. A call that's ringing them climbs, and then their phone goes.
fn Exchange.take_phone(edit self, edit tx: Tx, person: Person, present: Present) {
  spec leaving = (old @phones).leaving

  proved require @has_hung_up(person)
  claim every anyone: Person {
    @phones.session_of(anyone)
      == if anyone == person { none } else { (old @phones).session_of(anyone) }
  }

  claim every id: CallId {
    if (old self).is_ringing(person, id) { @has_climbed(old self, id, present) }
  }

  claim every id: CallId { @keeps(old self, id) }
  claim @spares(old self, Set.of([person])) and @has_no_new_call(old self)
  claim if (old self).have_hung_up(leaving) {
    @spares(old self, leaving) and @have_hung_up(leaving)
  }

  if @engaged.get(person) is some(id) { @climb(edit tx, id, :dropped, present) }
  prove not @engaged.has(person)
  spec connected = self
  @phones.disconnect(edit tx, person)

  // The call has rung them already, so their going doesn't change where it should be.
  prove every id: CallId {
    if (old self).is_ringing(person, id) { @has_climbed(old self, id, present) }
  } by {
    prove connected.has_climbed(old self, id, present)
    call = (old @calls).at(id)
    if @line.calls.get(call.search.caller) is some(wait) and wait.id == id {
      prove connected.has_right_stop(wait, present)
      prove @has_right_stop(wait, present)
    } else {
      prove @has_routed(old self, id, call.search.caller, call.search.ladder, present)
    }
  }
}
