// Sends each call to the right person, and on to the next when they decline or don't answer.
part of exchange

fn Exchange.place_call(
  edit self,
  edit tx: Tx,
  me: Person,
  role: RoleName,
  patience: Patience?,
  present: Present,
) -> CallId {
  proved require @phones.has_phone(me)
  claim succeeds
    == (present.rota.schedule.roles.has(role)
      and not (old @engaged).has(me)
      and (patience is none or not (old @line).calls.has(me)))
  claim if succeeds {
    result == CallId(@calls_made)
      and @has_gone_on(old self, result, me, present.rota.schedule.ladder(role), patience, present)
  }

  present.rota.schedule.check_role(role)
  if @engaged.has(me) { fail Refusal.busy }
  if patience is not none and @line.calls.has(me) { fail Refusal.busy }
  @calls_made += 1
  id = CallId(@calls_made)
  var holders = Holders(present.rota, present.now)
  @route(
    edit tx,
    edit holders,
    id,
    Search(me, present.rota.schedule.ladder(role)),
    patience,
    present,
  )
  id
}

// Sends a call on its way, starting from the role that was called.
fn Exchange.route(
  edit self,
  edit tx: Tx,
  edit holders: Holders,
  id: CallId,
  take search: Search,
  patience: Patience?,
  present: Present,
) {
  spec caller = (old search).caller

  proved require @is_unrouted(id, search) and present.is_known_by(holders)
  proved require patience is none or not @line.calls.has(search.caller)
  claim @has_gone_on(old self, id, caller, (old search).ladder, patience, present)
  claim @keeps_all_but(old self, id) and @calls_made == old @calls_made
  claim @keeps_line_but(old self, caller) and @frees_nobody(old self)
  claim every person: Person {
    if (old search).has_rung(person) { @phones.has_rung(id, person) }
  }

  claim @line.calls.get(caller)?.id == id or identical(@line, old @line)
  claim @rings_only_for(old self, id)

  if patience is some(limit)
      and present.steady < limit.until
      and @first_stop(edit holders, search) is some(stop)
      and @is_busy(stop.person) {
    wait = Wait { id, search, patience: limit, stop }
    spec added = wait
    prove @has_right_stop(added, present)
    @begin_waiting(edit tx, wait)
    prove @has_right_stop(added, present)
  } else {
    @ring_next(edit tx, edit holders, id, search, patience, present)
  }
}

fn Exchange.obstacle(self, person: Person, present: Present) -> Miss? {
  if not @phones.is_dialed_in(person) {
    return if present.staff.has(person) { :offline } else { :left }
  }

  if @is_busy(person) { :busy } else { none }
}

fn Exchange.is_busy(self, person: Person) -> Bool {
  @engaged.has(person) or @phones.is_backed_up(person)
}

// Rings the next person, or tells the caller that there's nobody left.
fn Exchange.ring_next(
  edit self,
  edit tx: Tx,
  edit holders: Holders,
  id: CallId,
  take search: Search,
  patience: Patience?,
  present: Present,
) {
  proved require @is_unrouted(id, search) and present.is_known_by(holders)
  proved require patience is none or not @line.calls.has(search.caller)
  claim @keeps_all_but(old self, id)
  claim @calls_made == old @calls_made
  claim @has_routed(old self, id, (old search).caller, (old search).ladder, present)
  claim if @calls.get(id) is some(call) { call.patience == patience }
  claim identical(@line, old @line) and @frees_nobody(old self)
  claim @rings_only_for(old self, id)

  route = search.advance(edit holders, person => @obstacle(person, present))
  why = route.explain()
  target = route.target else return @phones.tell(edit tx, search.caller, :unanswered(id, why))

  callee = target.holder.person
  @phones.tell(edit tx, search.caller, :ringing(id, callee, target.role))
  @phones.tell(edit tx, callee, :ring(id, search.caller, why))
  @engaged.put(search.caller, id)
  @engaged.put(callee, id)
  @calls.put(id, Call {
    search,
    callee,
    why,
    stage: :ringing(present.steady + @ring_time),
    patience,
  })
}

// Stops ringing the callee, and moves on.
fn Exchange.climb(edit self, edit tx: Tx, id: CallId, miss: Miss, present: Present) {
  claim @keeps_all_but(old self, id)
  claim not @engaged.has((old @calls).at(id).callee)
  claim @keeps_line_but(old self, (old @calls).at(id).search.caller)
  claim @phones.has_rung(id, (old @calls).at(id).callee)
  claim @has_climbed(old self, id, present)
  claim @rings_only_for(old self, id)

  var call = copy @calls.at(id)
  call.search.record_miss(call.callee, miss)
  @release(id)

  // That frees only the caller and someone who's been rung, so the call can ring nobody new.
  prove every role: RoleName {
    @ringable(id, call.search.caller, role, present)
      == (old self).ringable(id, call.search.caller, role, present)
  }

  var holders = Holders(present.rota, present.now)
  @route(edit tx, edit holders, id, call.search, call.patience, present)
}

// ## Unanswered calls

// Waiting calls can begin to ring together, and then they keep their order when the rings end.
pub fn Exchange.ring_deadlines(self) -> List<(CallId, MonotonicTime)> {
  @calls.keys()
    .filter_map(id => if @calls.at(id).stage is :ringing(until) { (id, until) } else { none })
    .sorted_by(((id, until)) => (until, Int(id)))
}

// Does nothing if the call has been answered, has ended or has moved on in the meantime.
pub fn Exchange.time_out(edit self, edit tx: Tx, id: CallId, present: Present) {
  claim if (old @calls).get(id)?.stage is some(:ringing(until)) and until <= present.steady {
    @has_climbed(old self, id, present)
  } else {
    identical(self, old self)
  }

  call = @calls.get(id) else return
  if call.stage is :ringing(until) and until <= present.steady {
    @phones.tell(edit tx, call.callee, :ended(id, "no-answer"))
    @climb(edit tx, id, :no_answer, present)
  }
}
