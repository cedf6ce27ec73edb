// Routine calls, which wait for a busy holder where any other call would climb past them.
part of exchange

fn Exchange.first_stop(self, edit holders: Holders, search: Search) -> Stop? {
  search.first_stop(edit holders, person => @phones.is_dialed_in(person))
}

fn Exchange.begin_waiting(edit self, edit tx: Tx, take wait: Wait) {
  proved require @is_unrouted(wait.id, wait.search)
  claim identical(@line.calls.get((old wait).search.caller), some(old wait))
  claim @keeps_line_but(old self, (old wait).search.caller) and @frees_nobody(old self)

  (caller, holder) = (wait.search.caller, wait.stop.person)
  @phones.tell(edit tx, caller, wait.notice())
  if not @phones.is_backed_up(holder) {
    @phones.tell(edit tx, holder, :queued(wait.id, caller, wait.stop.role))
  }

  @line.add(wait)
}

// Tells a connection that has taken over a waiting call what it's waiting for.
fn Exchange.repeat_waiting(edit self, edit tx: Tx, caller: Person) {
  claim identical(@calls, old @calls) and identical(@line, old @line)
  claim @phones.sessions == (old @phones).sessions
  claim every other: Person {
    other == caller or @phones.outbox_of(other) == (old @phones).outbox_of(other)
  }

  if @line.calls.get(caller) is some(wait) { @phones.tell(edit tx, caller, wait.notice()) }
}

// Routes again each waiting call that shouldn't stay where it is. That frees nobody, so one pass is
// enough.
pub fn Exchange.move_line(edit self, edit tx: Tx, present: Present) {
  // **Never forgotten.** No call is left waiting past its time or for someone who's free.
  claim every caller: Person { @has_no_move(caller, present) }

  // Nor for the wrong person, unless a stop that was confirmed for this edition has gone wrong.
  claim if (old @line).edition != present.edition or (old self).trusts_only_right_stops(present) {
    @trusts_only_right_stops(present)
  }

  // While its caller is in another call, a waiting one stays just as it is.
  claim every caller: Person {
    if (old @engaged).has(caller) {
      identical(@line.calls.get(caller), (old @line).calls.get(caller))
    }
  }

  var holders = Holders(present.rota, present.now)
  @line.note_edition(present.edition)
  spec start = self
  due = @line.callers_where((caller, wait) => not @can_stay(caller, wait, present))
  for done, caller in due {
    // A call that has had its turn never needs another.
    invariant every other: Person { due[done..].has(other) or @has_no_move(other, present) }
    invariant every other: Person {
      due[..done].has(other) or identical(@line.calls.get(other), start.line.calls.get(other))
    }

    invariant every other: Person {
      if @line.calls.get(other) is some(wait) { start.line.calls.get(other)?.id == wait.id }
    }

    invariant if start.trusts_only_right_stops(present) { @trusts_only_right_stops(present) }

    @take_turn(edit tx, edit holders, caller, present)
  }

  @line.note_absentees(holders.people().filter(person => not @phones.is_dialed_in(person)))
}

fn Exchange.take_turn(
  edit self,
  edit tx: Tx,
  edit holders: Holders,
  caller: Person,
  present: Present,
) {
  // **Nobody jumps the line.** A call has its turn only when none that's ahead of it could move.
  proved require every other: Person {
    if @line.is_ahead(other, caller) { @has_no_move(other, present) }
  }

  proved require present.is_known_by(holders)

  // If it leaves the line, it rings someone or its caller is told that it's unanswered.
  claim if (old @line).calls.get(caller) is some(wait) and not @line.calls.has(caller) {
    @calls.has(wait.id)
      or (@phones.last_told(0) is some((person, :unanswered(id, _)))
        and person == caller
        and id == wait.id)
  }

  claim @has_no_move(caller, present)
  claim every other: Person {
    if (old self).has_no_move(other, present) { @has_no_move(other, present) }
  }

  claim if (old self).trusts_only_right_stops(present) { @trusts_only_right_stops(present) }
  claim @keeps_line_but(old self, caller)
  claim if @line.calls.get(caller) is some(wait) { (old @line).calls.get(caller)?.id == wait.id }
  claim every id: CallId { @keeps(old self, id) }

  if not @line.is_confirmed(caller)
      and @first_stop(edit holders, @line.calls.at(caller).search) == @line.calls.at(caller).stop {
    @line.confirm(caller)
  }

  // An earlier call may just have rung this one's caller, or the person that it waits for.
  if @can_stay(caller, @line.calls.at(caller), present) { return }
  wait = copy @line.calls.at(caller)
  @line.remove(caller)
  @route(edit tx, edit holders, wait.id, wait.search, wait.patience, present)
}

fn Exchange.can_stay(self, caller: Person, wait: Wait, present: Present) -> Bool {
  @engaged.has(caller)
    or (present.steady < wait.patience.until
      and @is_busy(wait.stop.person)
      and @line.is_confirmed(caller))
}

// Moves the running server's line. Call this straight after anything that may change where a
// waiting call would go, with no wait in between.
pub fn review_waiting_calls() {
  if listener.is_draining() { return }  // Waiting calls end silently, whichever phone goes first.
  if shared_state.read(Live, live => live.line.calls.is_empty()) { return }
  present = Present.current()
  shared_state.change(Live, (live, tx) => live.move_line(edit tx, present))
}
