// Decides whom a call rings next. It asks the rota afresh each time, so a call that's still
// looking for someone follows a shift change or new cover.
import ./holders { Holders }
import ./names { Person, RoleName }
import ./rota { Holder }

// Why a call went past a role's holder.
pub table Miss | words: Str {
  is_caller    | "is the caller"
  offline      | "isn't dialed in"
  left         | "has left the staff"
  busy         | "is busy"
  no_answer    | "didn't answer"
  declined     | "declined"
  dropped      | "lost the connection"
}

pub type Passed = vacant(RoleName) | missed(RoleName, Person, Miss)

pub data Target { role: RoleName, holder: Holder }

// The person to ring, if anyone is left, and the roles that were passed on the way.
pub data Route { passed: List<Passed>, target: Target? }

// A role on the ladder and its holder, whom a routine call rings or else waits for.
pub data Stop { role: RoleName, person: Person }

pub type Search {
  pub readonly caller: Person,
  pub readonly ladder: List<RoleName>,
  rung: Map<Person, Miss> = Map(),  // everyone who's been rung, and what came of it
}
  // A search never forgets that it has rung someone.
  claim every method {
    every person: Person {
      if (old self).has_rung(person) { @has_rung(person) }
    }
  }
  claim every method { @caller == old @caller and @ladder == old @ladder }

pub spec fn Search.has_rung(self, person: Person) -> Bool { @rung.has(person) }

// `ladder` is the role that was called, and then its backups.
pub fn Search.new(caller: Person, ladder: List<RoleName>) -> Search { Search { caller, ladder } }

// Picks the lowest holder on the ladder who can be rung and hasn't been. `obstacle` says why
// someone's phone can't ring just now.
pub fn Search.advance(
  edit self,
  edit holders: Holders,
  obstacle: pure fn(Person) -> Miss?,
) -> Route {
  spec rota = (old holders).rota
  spec now = (old holders).now

  // **Never twice.** Whoever it picks hasn't been picked before, and is remembered.
  claim if result.target is some(target) {
    not (old self).has_rung(target.holder.person) and @has_rung(target.holder.person)
  }

  // They hold one of the ladder's roles right now, and are neither the caller nor away.
  claim if result.target is some(target) {
    @ladder.has(target.role)
      and rota.holder(target.role, now)?.person == target.holder.person
      and target.holder.person != @caller
      and rota.covers.next(target.holder.person, now) is none
  }

  // It picks the lowest role whose holder can be rung.
  claim if result.target is some(target) {
    obstacle(target.holder.person) is none and any at in 0..@ladder.size {
      @ladder[at] == target.role and every below in 0..at {
        if rota.holder(@ladder[below], now) is some(holder) {
          holder.person == @caller
            or (old self).has_rung(holder.person)
            or obstacle(holder.person) is not none
        }
      }
    }
  }

  // It gives up only when there's nobody left to ring.
  claim if result.target is none {
    every role in @ladder {
      if rota.holder(role, now) is some(holder) {
        holder.person == @caller
          or (old self).has_rung(holder.person)
          or obstacle(holder.person) is not none
      }
    }
  }

  // Nobody else counts as rung.
  claim every person: Person {
    @has_rung(person) == ((old self).has_rung(person) or result.target?.holder.person == person)
  }

  var passed = List<Passed>()
  for role in @ladder {
    person = holders.get(role) else {
      passed.push(:vacant(role))
      continue
    }

    if @reason_to_pass(person, obstacle) is some(miss) {
      passed.push(:missed(role, person, miss))
    } else {
      holder =
        holders.rota.holder(role, holders.now) else panic("the role has just lost its holder")
      @rung[person] = :no_answer
      return Route { passed, target: Target { role, holder } }
    }
  }

  Route { passed, target: none }
}

fn Search.reason_to_pass(self, person: Person, obstacle: pure fn(Person) -> Miss?) -> Miss? {
  if person == @caller { :is_caller } else { @rung.get(person) else obstacle(person) }
}

// Returns the lowest holder that the call has no reason to pass, unless it's that they're busy.
pub fn Search.first_stop(
  self,
  edit holders: Holders,
  is_dialed_in: pure fn(Person) -> Bool,
) -> Stop? {
  spec rota = (old holders).rota
  spec now = (old holders).now

  claim if result is some(stop) {
    rota.holder(stop.role, now)?.person == stop.person
      and is_dialed_in(stop.person)
      and stop.person != @caller
      and not @has_rung(stop.person)
      and any at in 0..@ladder.size {
        @ladder[at] == stop.role and every below in 0..at {
          if rota.holder(@ladder[below], now) is some(holder) {
            holder.person == @caller or @has_rung(holder.person) or not is_dialed_in(holder.person)
          }
        }
      }
  }

  for done, role in @ladder {
    invariant identical(holders.rota, rota) and holders.now == now
    invariant every below in 0..done {
      if rota.holder(@ladder[below], now) is some(holder) {
        holder.person == @caller or @has_rung(holder.person) or not is_dialed_in(holder.person)
      }
    }

    person = holders.get(role) else continue
    if is_dialed_in(person) and @may_ring(person) { return Stop { role, person } }
  }

  none
}

fn Search.may_ring(self, person: Person) -> Bool { person != @caller and not @rung.has(person) }

pub fn Search.record_miss(edit self, person: Person, miss: Miss) { @rung[person] = miss }

// Gives the reason for each role in turn, as in "ward: ann declined; icu: bo is on the schedule".
pub fn Route.explain(self) -> Text {
  var reasons = @passed.map(step => match step {
    :vacant(role) => "{role}: nobody is on shift"
    :missed(role, person, miss) => "{role}: {person} {miss.words}"
  })

  if @target is some(target) { reasons.push("{target.role}: {target.holder.explain()}") }
  reasons.join("; ")
}
