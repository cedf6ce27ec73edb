// Who holds each role at one moment. A thousand waiting calls may all ask about the same roles, so
// each is looked up just once.
import ./names { Person, RoleName }
import ./rota { Rota }

pub type Holders {
  pub readonly rota: Frozen<Rota>,
  pub readonly now: Moment,
  known: Map<RoleName, Person?> = Map(),
}
  claim every role, person in @known { person == @rota.holder(role, @now)?.person }
  claim every method { identical(@rota, old @rota) and @now == old @now }

pub fn Holders.new(rota: Frozen<Rota>, now: Moment) -> Holders { Holders { rota, now } }

pub fn Holders.get(edit self, role: RoleName) -> Person? {
  claim result == @rota.holder(role, @now)?.person

  if @known.get(role) is some(person) { return person }
  person = @rota.holder(role, @now)?.person
  @known[role] = person
  person
}

// Returns the holders that have been asked about so far.
pub fn Holders.people(self) -> List<Person> { @known.filter_map((_, person) => person) }
