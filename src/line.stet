// The calls that are waiting for someone who's busy.
import shared_state { Table, Visitor }
import ./names { Person, RoleName }
import ./notices { CallId, Notice }
import ./search { Search, Stop }
import ./window

// When a routine call was placed, and until when it may wait.
pub data Patience { placed: Moment, until: MonotonicTime }

pub data Wait { id: CallId, search: Search, patience: Patience, stop: Stop }

pub fn Wait.notice(self) -> Notice { :waiting(@id, @stop.person, @stop.role) }

pub type Line {
  pub readonly calls: Table<Person, Wait> = Table(),  // by their callers, who have one at most
}

pub fn Line.new() -> Line { Line {} }

pub fn Line.visit_tables(edit self, edit visitor: Visitor) { @calls.visit(edit visitor) }

pub fn Line.add(edit self, take wait: Wait) { @calls.put(wait.search.caller, wait) }

pub fn Line.remove(edit self, caller: Person) { @calls.remove(caller) }

// Returns the callers of the calls that match, lowest number first.
pub fn Line.callers_where(self, matches: pure fn(Person, Wait) -> Bool) -> List<Person> {
  var callers = @calls.keys_where(matches)
  callers.sort_by_int(caller => Int(@calls.at(caller).id))
  callers
}

// Returns the lines of `QUEUE`.
pub fn Line.describe(self, role: RoleName) -> List<Text> {
  @callers_where((_, wait) => wait.stop.role == role).map(caller => {
    wait = @calls.at(caller)
    "{wait.id} {caller} {window.format_time(wait.patience.placed.round_down(1s))}"
  })
}
