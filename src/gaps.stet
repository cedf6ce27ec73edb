// Finds the stretches of time in which a call to a role would reach nobody.
import ./names { Person, RoleName }
import ./rota { Rota }
import ./window { Window }

// `offline` is who would be rung if they dialed in. If it's empty, the rota itself has a hole.
pub data Gap { role: RoleName, window: Window, offline: List<Person> }

pub type Presence = dialed_in | offline | not_on_staff

pub fn Gap.describe(self) -> Text {
  cause = if @offline.is_empty() { "unstaffed" } else { "offline {@offline.join(" ")}" }
  "{@role} {@window.format()} {cause}"
}

// Returns each role's gaps in order of time.
pub fn find(rota: Rota, during: Window, presence: pure fn(Person) -> Presence) -> List<Gap> {
  rota.schedule.roles.all().keys().flat_map(role => find_for_role(rota, role, during, presence))
}

fn find_for_role(
  rota: Rota,
  role: RoleName,
  during: Window,
  presence: pure fn(Person) -> Presence,
) -> List<Gap> {
  ladder = rota.schedule.ladder(role)
  var gaps = List<Gap>(), from = during.from
  while from < during.until {
    var until = during.until, offline = Set<Person>(), is_reachable = false
    for step in ladder {
      until = min(until, next_change(rota, step, from) else until)
      holder = rota.holder(step, from) else continue
      match presence(holder.person) {
        :dialed_in => {
          is_reachable = true
          break
        }
        :offline => _ = offline.add(holder.person)
        :not_on_staff => {}
      }
    }

    if not is_reachable {
      extend(edit gaps, Gap { role, window: Window { from, until }, offline: offline.keys() })
    }

    from = until
  }

  gaps
}

// Returns the first moment after this one at which the role's holder may be someone else.
fn next_change(rota: Rota, role: RoleName, moment: Moment) -> Moment? {
  shift = try rota.schedule.next_shift(role, moment)
  if not shift.window.has(moment) { return shift.window.from }

  var earliest = shift.window.until
  handover = rota.covers.follow(shift.person, moment)
  for person in handover.away + [handover.person] {
    for cover in rota.covers.of(person) {
      for edge in [cover.window.from, cover.window.until] {
        if edge > moment { earliest = min(earliest, edge) }
      }
    }
  }

  earliest
}

// Adds a gap, as part of the last one if it carries straight on from it.
fn extend(edit gaps: List<Gap>, take gap: Gap) {
  if gaps.last() is some(last)
      and last.window.until == gap.window.from
      and last.offline == gap.offline {
    gaps[gaps.size - 1].window = Window { from: last.window.from, until: gap.window.until }
  } else {
    gaps.push(gap)
  }
}
