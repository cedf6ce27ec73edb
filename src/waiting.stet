// Routine calls, which wait for a busy holder where any other call would climb past them.
part of exchange

// Sends a call on its way, starting from the role that was called.
fn Exchange.route(
  edit self,
  edit tx: Tx,
  edit holders: Holders,
  id: CallId,
  take search: Search,
  patience: Patience?,
  present: Present,
) {
  if patience is some(limit)
      and present.steady < limit.until
      and @first_stop(edit holders, search) is some(stop)
      and @is_busy(stop.person) {
    @begin_waiting(edit tx, Wait { id, search, patience: limit, stop })
  } else {
    @ring_next(edit tx, edit holders, id, search, patience, present)
  }
}

fn Exchange.first_stop(self, edit holders: Holders, search: Search) -> Stop? {
  search.first_stop(edit holders, person => @phones.is_connected(person))
}

fn Exchange.begin_waiting(edit self, edit tx: Tx, take wait: Wait) {
  (caller, holder) = (wait.search.caller, wait.stop.person)
  @phones.tell(edit tx, caller, wait.notice())
  if not @phones.is_backed_up(holder) {
    @phones.tell(edit tx, holder, :queued(wait.id, caller, wait.stop.role))
  }

  @line.add(wait)
}

// Routes again each waiting call that shouldn't stay where it is. That frees nobody, so one pass is
// enough.
pub fn Exchange.move_line(edit self, edit tx: Tx, present: Present) {
  var holders = Holders(present.rota, present.now)
  @line.note_edition(present.edition)
  for caller in @line.callers_where((caller, wait) => not @can_stay(caller, wait, present)) {
    @take_turn(edit tx, edit holders, caller, present)
  }

  @line.note_absentees(holders.people().filter(person => not @phones.is_connected(person)))
}

fn Exchange.take_turn(
  edit self,
  edit tx: Tx,
  edit holders: Holders,
  caller: Person,
  present: Present,
) {
  if not @line.is_confirmed(caller)
      and @first_stop(edit holders, @line.calls.at(caller).search) == @line.calls.at(caller).stop {
    @line.confirm(caller)
  }

  // An earlier call may just have rung this one's caller, or the person that it waits for.
  if @can_stay(caller, @line.calls.at(caller), present) { return }
  wait = copy @line.calls.at(caller)
  @line.remove(caller)
  @route(edit tx, edit holders, wait.id, wait.search, wait.patience, present)
}

fn Exchange.can_stay(self, caller: Person, wait: Wait, present: Present) -> Bool {
  @engaged.has(caller)
    or (present.steady < wait.patience.until
      and @is_busy(wait.stop.person)
      and @line.is_confirmed(caller))
}

// Call this straight after anything that may change where a waiting call would go, with no wait in
// between.
pub fn move_line() {
  if listener.is_draining() { return }  // Waiting calls end silently, whichever phone goes first.
  if shared_state.read(Live, live => live.line.calls.is_empty()) { return }
  present = Present.current()
  shared_state.change(Live, (live, tx) => live.move_line(edit tx, present))
}
