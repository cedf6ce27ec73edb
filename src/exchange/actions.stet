// What people do with their phones, and the conversations that they have.
part of exchange

// What a person does with their phone.
pub type Action =
  | call(RoleName)
  | wait(RoleName)
  | cancel(CallId)
  | answer(CallId)
  | decline(CallId)
  | say(named: CallId?, words: Text)
  | hang_up(named: CallId?)

pub fn Action.may_free_someone(self) -> Bool { self is :decline(_) | :hang_up(_) }

// Returns the reply.
pub fn Exchange.act(
  edit self,
  edit tx: Tx,
  session: Session,
  action: Action,
  present: Present,
) -> Text {
  // **Nobody jumps the line.** The calls in it have all had their turns before a new one is placed.
  proved require if action is :wait(_) {
    every caller: Person { @has_no_move(caller, present) }
  }

  // The only action that ends a conversation is hanging up on one's own.
  claim every id: CallId {
    @keeps(old self, id)
      or (action is :hang_up(_)
        and (old @phones).is_current(session)
        and (old @calls).get(id) is some(call)
        and call.is_with(session.person))
  }

  // **Never the wrong call.** Hanging up by number touches no other call, even one that's waiting.
  claim if action is :hang_up(some(id)) {
    @keeps_all_but(old self, id) and identical(@line, old @line)
  }

  // It works just on the call that one is in, unless that's still ringing one's own phone.
  claim if action is :hang_up(some(id)) {
    succeeds
        == ((old @phones).is_current(session)
          and (old @engaged).get(session.person) == id
          and not (old self).is_ringing(session.person, id))
      and if succeeds { not @calls.has(id) } else { identical(self, old self) }
  }

  // Anyone who's free can call any role, and the call starts on that role's ladder.
  claim if action is :call(role) {
    succeeds
      == ((old @phones).is_current(session)
        and present.rota.schedule.roles.has(role)
        and not (old @engaged).has(session.person))
  }

  claim if succeeds and action is :call(role) {
    @has_routed(
      old self,
      CallId(@calls_made),
      session.person,
      present.rota.schedule.ladder(role),
      present,
    )
  }

  // They can place a routine call too, unless they already have one waiting.
  claim if action is :wait(role) {
    succeeds
      == ((old @phones).is_current(session)
        and present.rota.schedule.roles.has(role)
        and not (old @engaged).has(session.person)
        and not (old @line).calls.has(session.person))
  }

  claim if succeeds and action is :wait(role) {
    @has_gone_on(
      old self,
      CallId(@calls_made),
      session.person,
      present.rota.schedule.ladder(role),
      Patience { placed: present.now, until: present.steady + @wait_time },
      present,
    )
  }

  // Whoever is being rung can answer or decline, and nobody else can.
  claim if action is :answer(id) | :decline(id) {
    succeeds == ((old @phones).is_current(session) and (old self).is_ringing(session.person, id))
  }

  claim if succeeds and action is :decline(id) { @has_climbed(old self, id, present) }
  claim if succeeds and action is :answer(id) {
    (old @calls).get(id) is some(call)
      and identical(@conversation(id), some(Call { ..call, stage: :talking }))
      and @phones.told
        == (old @phones).told
          + [(call.search.caller, Notice.connected(id, session.person, call.why))]
  }

  claim if succeeds and action is :say(_, words) { @has_relayed(old self, session.person, words) }

  // **Never the wrong doctor.** Words get through just if one is in a conversation, it's the one
  // that they name, if any, and the other person isn't behind. Otherwise nobody gets anything.
  claim if action is :say(named, _) {
    succeeds
        == ((old @phones).is_current(session)
          and (old @engaged).get(session.person) is some(id)
          and (named is none or named == id)
          and (old self).conversation(id) is some(call)
          and not (old @phones).is_backed_up(call.other_than(session.person)))
      and (succeeds or identical(self, old self))
  }

  // A request can be held up behind notices, and by then may be about a call that's long over.
  if not @phones.is_current(session) { fail Refusal.replaced }
  me = session.person
  match action {
    :call(role) => return "OK {@place_call(edit tx, me, role, none, present)}"
    :wait(role) => {
      patience = Patience { placed: present.now, until: present.steady + @wait_time }
      return "OK {@place_call(edit tx, me, role, patience, present)}"
    }
    :cancel(id) => {
      if @line.calls.get(me)?.id != id { fail Refusal.not_waiting }
      @line.remove(me)
    }
    :answer(id) => @answer(edit tx, me, id)
    :decline(id) => {
      if not @is_ringing(me, id) { fail Refusal.not_ringing }
      @climb(edit tx, id, :declined, present)
    }
    :say(named, words) => @say(edit tx, me, @own_call(me, named), words)
    :hang_up(named) => {
      // A new ring may cross with the end of the last call, so hanging up never declines one.
      id = @own_call(me, named)
      if @is_ringing(me, id) { fail Refusal.no_call }
      @end(edit tx, id, me, "hung-up")
    }
  }

  "OK"
}

// Returns the call that this person is in, unless they've named another.
fn Exchange.own_call(self, me: Person, named: CallId?) -> CallId {
  id = @engaged.get(me) else fail Refusal.no_call
  if named is not none and named != id { fail Refusal.other_call }
  id
}

fn Exchange.answer(edit self, edit tx: Tx, me: Person, id: CallId) {
  if not @is_ringing(me, id) { fail Refusal.not_ringing }
  call = Call { ..@calls.at(id), stage: :talking }
  @phones.tell(edit tx, call.search.caller, :connected(id, me, call.why))
  @calls.put(id, call)
}

fn Exchange.say(edit self, edit tx: Tx, me: Person, id: CallId, words: Text) {
  proved require @engaged.get(me) == id
  claim if succeeds { @has_relayed(old self, me, words) }

  if @calls.at(id).stage is not :talking { fail Refusal.no_call }
  listener = @calls.at(id).other_than(me)
  if @phones.is_backed_up(listener) { fail Refusal.too_fast }
  @phones.tell(edit tx, listener, :said(id, me, words))
}

fn Exchange.end(edit self, edit tx: Tx, id: CallId, by: Person, reason: Str) {
  claim @keeps_all_but(old self, id) and not @calls.has(id)

  other = @calls.at(id).other_than(by)
  @release(id)
  @phones.tell(edit tx, other, :ended(id, reason))
}
