// The calls that are waiting for someone who's busy.
import shared_state { Table, Visitor }
import ./names { Person, RoleName }
import ./notices { CallId, Notice }
import ./rota { Edition }
import ./search { Search, Stop }
import ./window

// When a routine call was placed, and until when it may wait.
pub data Patience { placed: Moment, until: MonotonicTime }

pub data Wait { id: CallId, search: Search, patience: Patience, stop: Stop }

pub fn Wait.notice(self) -> Notice { :waiting(@id, @stop.person, @stop.role) }

// It's too slow to work out every call's stop again at each event. So a stop that has been
// confirmed is trusted until the rota's edition changes, or a holder who was absent dials in.
pub type Line {
  pub readonly calls: Table<Person, Wait> = Table(),  // by their callers, who have one at most
  confirmed: Table<Person, Bool> = Table(),           // a set of callers
  pub readonly edition: Edition? = none,
  absentees: Table<Person, Bool> = Table(),  // a set of holders
}
  claim every caller: Person {
    if @calls.get(caller) is some(wait) { wait.search.caller == caller }
  }

pub fn Line.new() -> Line { Line {} }

pub fn Line.visit_tables(edit self, edit visitor: Visitor) {
  @calls.visit(edit visitor)
  @confirmed.visit(edit visitor)
  @absentees.visit(edit visitor)
}

pub fn Line.add(edit self, take wait: Wait) { @calls.put(wait.search.caller, wait) }

pub fn Line.remove(edit self, caller: Person) {
  @calls.remove(caller)
  @confirmed.remove(caller)
}

pub spec fn Line.is_ahead(self, first: Person, second: Person) -> Bool {
  @calls.get(first) is some(a) and @calls.get(second) is some(b) and Int(a.id) < Int(b.id)
}

// Returns the callers of the calls that match, lowest number first.
pub fn Line.callers_where(self, matches: pure fn(Person, Wait) -> Bool) -> List<Person> {
  claim every caller: Person {
    result.has(caller) == (@calls.get(caller) is some(wait) and matches(caller, wait))
  }

  claim every j in 0..result.size {
    every i in 0..j { not @is_ahead(result[j], result[i]) }
  }

  var callers = @calls.keys_where(matches)
  spec found = callers
  prove every caller: Person {
    if found.has(caller) { @calls.get(caller) is some(wait) and matches(caller, wait) }
  }

  prove every caller: Person {
    if @calls.get(caller) is some(wait) and matches(caller, wait) { found.has(caller) }
  }

  callers.sort_by_int(caller => Int(@calls.at(caller).id))
  prove every caller: Person { callers.has(caller) == found.has(caller) }
  callers
}

// Returns the lines of `QUEUE`.
pub fn Line.describe(self, role: RoleName) -> List<Text> {
  @callers_where((_, wait) => wait.stop.role == role).map(caller => {
    wait = @calls.at(caller)
    "{wait.id} {caller} {window.format_time(wait.patience.placed.round_down(1s))}"
  })
}

// ## Confirmed stops

pub fn Line.is_confirmed(self, caller: Person) -> Bool { @confirmed.has(caller) }

pub fn Line.confirm(edit self, caller: Person) { @confirmed.put(caller, true) }

pub fn Line.note_absentees(edit self, people: [Person]) {
  for person in people { @absentees.put(person, true) }
}

pub fn Line.note_arrival(edit self, person: Person) {
  if @absentees.has(person) { @doubt_every_stop() }
}

pub fn Line.note_edition(edit self, edition: Edition) {
  if @edition != edition { @doubt_every_stop() }
  @edition = edition
}

fn Line.doubt_every_stop(edit self) {
  @confirmed = Table()
  @absentees = Table()
}
