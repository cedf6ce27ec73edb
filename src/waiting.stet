// Routine calls, which wait for a busy holder where any other call would climb past them.
part of exchange

// Sends a call on its way, starting from the role that was called.
fn Exchange.route(
  edit self,
  edit tx: Tx,
  id: CallId,
  take search: Search,
  patience: Patience?,
  present: Present,
) {
  if patience is some(limit)
      and present.steady < limit.until
      and @first_stop(search, present) is some(stop)
      and @is_busy(stop.person) {
    @begin_waiting(edit tx, Wait { id, search, patience: limit, stop })
  } else {
    @ring_next(edit tx, id, search, patience, present)
  }
}

fn Exchange.first_stop(self, search: Search, present: Present) -> Stop? {
  search.first_stop(present.rota, present.now, person => @phones.is_connected(person))
}

fn Exchange.begin_waiting(edit self, edit tx: Tx, take wait: Wait) {
  (caller, holder) = (wait.search.caller, wait.stop.person)
  @phones.tell(edit tx, caller, wait.notice())
  if not @phones.is_backed_up(holder) {
    @phones.tell(edit tx, holder, :queued(wait.id, caller, wait.stop.role))
  }

  @line.add(wait)
}

// Routes again each waiting call that shouldn't stay where it is. That frees nobody, so one pass is
// enough.
pub fn Exchange.move_line(edit self, edit tx: Tx, present: Present) {
  for caller in @line.callers_where((caller, _) => @should_move(caller, present)) {
    // An earlier call may just have rung this one's caller, or the person that it waits for.
    if @should_move(caller, present) {
      wait = copy @line.calls.at(caller)
      @line.remove(caller)
      @route(edit tx, wait.id, wait.search, wait.patience, present)
    }
  }
}

fn Exchange.should_move(self, caller: Person, present: Present) -> Bool {
  wait = @line.calls.at(caller)
  not @engaged.has(caller)
    and (wait.patience.until <= present.steady
      or not @is_busy(wait.stop.person)
      or @first_stop(wait.search, present) != wait.stop)
}

// Call this straight after anything that may change where a waiting call would go, with no wait in
// between.
pub fn move_line() {
  if listener.is_draining() { return }  // Waiting calls end silently, whichever phone goes first.
  if shared_state.read(Live, live => live.line.calls.is_empty()) { return }
  present = Present.current()
  shared_state.change(Live, (live, tx) => live.move_line(edit tx, present))
}
