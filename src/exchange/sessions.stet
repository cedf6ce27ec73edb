// Dialing in, dropping out and being cut off, and what each does to a person's calls.
part of exchange

// A phone that roams may dial in before its old connection is seen to be dead. It keeps its calls.
pub fn Exchange.join(edit self, edit tx: Tx, person: Person) -> Session {
  // Every call is just as it was, even one that's still ringing or waiting.
  claim identical(@calls, old @calls) and identical(@line.calls, (old @line).calls)

  // The new session has the phone. It's none of the old ones, so they can no longer act or leave.
  claim result.person == person and @phones.is_current(result)
  claim @phones.sessions == result.number and result.number > (old @phones).sessions
  claim every other: Person {
    other == person or @phones.session_of(other) == (old @phones).session_of(other)
  }

  session = @phones.connect(edit tx, person)
  @line.note_arrival(person)
  if @engaged.get(person) is some(id) {
    call = @calls.at(id)
    doing = match call.stage {
      :talking => "talking"
      :ringing(_) => if person == call.callee { "rung-by" } else { "calling" }
    }

    other = call.other_than(person)
    @phones.tell(edit tx, person, :resumed(id, doing, other, call.why))

    // Words may have been lost with the old connection. The warning goes even to someone who's
    // behind, so just one waits at a time, or dialing in over and over could fill the memory.
    warning = Notice.redialed(id, person)
    if call.stage is :talking and not @phones.is_waiting(other, warning) {
      @phones.tell(edit tx, other, warning)
    }
  }

  @repeat_waiting(edit tx, person)
  session
}

pub fn Exchange.leave(edit self, edit tx: Tx, session: Session, present: Present) {
  // It ends no conversation but this person's own, and takes away nobody else's phone.
  claim every id: CallId {
    @keeps(old self, id)
      or (not @calls.has(id)
        and (old @calls).get(id) is some(call)
        and call.is_with(session.person))
  }

  claim every other: Person {
    other == session.person or @phones.session_of(other) == (old @phones).session_of(other)
  }

  // When a connection that has been replaced ends, nothing happens.
  claim if (old @phones).is_current(session) {
    not @phones.is_connected(session.person)
  } else {
    identical(self, old self)
  }

  // A call that was ringing this phone moves on, unless its caller is leaving too.
  claim every id: CallId {
    if (old @phones).is_current(session)
        and (old self).is_ringing(session.person, id)
        and not present.leaving.has((old @calls).at(id).search.caller) {
      @has_climbed(old self, id, present)
    }
  }

  claim @spares(old self, present.leaving) and @has_no_new_call(old self)

  if not @phones.is_current(session) { return }
  @line.remove(session.person)
  if @engaged.get(session.person) is some(id) {
    if @outlasts(session.person, id, present) {
      @climb(edit tx, id, :dropped, present)
    } else {
      @end(edit tx, id, session.person, "dropped")
    }
  }

  // Their phone goes last, since both ends of a call are always dialed in.
  prove not @engaged.has(session.person)
  spec connected = self
  @phones.disconnect(edit tx, session.person)

  // The call has rung them already, so their going doesn't change where it should be.
  prove every id: CallId {
    if (old self).outlasts(session.person, id, present) { @has_climbed(old self, id, present) }
  } by {
    prove connected.has_climbed(old self, id, present)
    call = (old @calls).at(id)
    if @line.calls.get(call.search.caller) is some(wait) and wait.id == id {
      prove connected.has_right_stop(wait, present)
      prove @has_right_stop(wait, present)
    } else {
      prove @has_routed(old self, id, call.search.caller, call.search.ladder, present)
    }
  }
}

// Whether this call is ringing this person, and can go on without them.
fn Exchange.outlasts(self, person: Person, id: CallId, present: Present) -> Bool {
  @is_ringing(person, id) and not present.leaving.has(@calls.at(id).search.caller)
}

// Takes away all these people's phones at once.
pub fn Exchange.cut_off(edit self, edit tx: Tx, people: Set<Person>, present: Present) {
  // **Nobody is rung on their way out,** and nor is anyone rung for them.
  claim @spares(old self, people)

  // Just those people lose their phones, and just their conversations end.
  claim every person: Person {
    @phones.session_of(person)
      == if people.has(person) { none } else { (old @phones).session_of(person) }
  }

  claim every id: CallId { @keeps_unless_with(old self, id, people) }

  // Those who are being rung go last, by their calls' numbers. So each call moves on in its turn,
  // and finds free whoever the others were in calls with.
  var order = people.keys()
  order.sort_by_int(person => {
    if @engaged.get(person) is some(id) and @is_ringing(person, id) { Int(id) } else { 0 }
  })

  together = Present { ..present, leaving: people }
  prove every person: Person { order.has(person) == people.has(person) }
  for done, person in order {
    invariant @spares(old self, people) and @has_no_new_call(old self)
    invariant every anyone: Person {
      @phones.session_of(anyone)
        == if order[..done].has(anyone) { none } else { (old @phones).session_of(anyone) }
    }

    if @phones.current_session(person) is some(session) { @leave(edit tx, session, together) }
  }
}

pub fn Exchange.take_outbox(edit self, session: Session) -> Text? { @phones.take_outbox(session) }

// Passes on news of the rota. It's dropped for someone who's behind, since they can look it up.
pub fn Exchange.announce(edit self, edit tx: Tx, person: Person, news: Str) {
  if not @phones.is_backed_up(person) { @phones.tell(edit tx, person, :rota_news(news)) }
}

// Passes on news to someone who has just dialed in, however far behind their old connection was.
pub fn Exchange.remind(edit self, edit tx: Tx, person: Person, news: Str) {
  @phones.tell(edit tx, person, :rota_news(news))
}
