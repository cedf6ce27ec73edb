// The calls that are waiting for someone who's busy.
import shared_state { Table, Visitor }
import ./names { Person }
import ./notices { CallId, Notice }
import ./search { Search, Stop }

// When a routine call was placed, and until when it may wait.
pub data Patience { placed: Moment, until: MonotonicTime }

pub data Wait { id: CallId, search: Search, patience: Patience, stop: Stop }

pub fn Wait.notice(self) -> Notice { :waiting(@id, @stop.person, @stop.role) }

pub type Line {
  pub readonly calls: Table<Person, Wait> = Table(),  // by their callers, who have one at most
}

pub fn Line.new() -> Line { Line {} }

pub fn Line.visit_tables(edit self, edit visitor: Visitor) { @calls.visit(edit visitor) }

pub fn Line.add(edit self, take wait: Wait) { @calls.put(wait.search.caller, wait) }

pub fn Line.remove(edit self, caller: Person) { @calls.remove(caller) }

// Returns the callers of the calls that match, lowest number first.
pub fn Line.callers_where(self, matches: pure fn(Person, Wait) -> Bool) -> List<Person> {
  var callers = @calls.keys_where(matches)
  callers.sort_by_int(caller => Int(@calls.at(caller).id))
  callers
}
