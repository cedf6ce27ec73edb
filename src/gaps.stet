// Finds the stretches of time in which a call to a role would reach nobody.
import ./names { Person, RoleName }
import ./refusal { Refusal }
import ./rota { Rota }
import ./window { Window }

const max_report_size = 500_000  // lines, and names in them

// `offline` is who would be rung if they dialed in. If it's empty, the rota itself has a hole.
pub data Gap { role: RoleName, window: Window, offline: List<Person> }

pub type Presence = dialed_in | offline | not_on_staff

pub fn Gap.describe(self) -> Text {
  cause = if @offline.is_empty() { "unstaffed" } else { "offline {@offline.join(" ")}" }
  "{@role} {@window.format()} {cause}"
}

fn Gap.carries_on_from(self, last: Gap) -> Bool {
  last.role == @role and last.window.until == @window.from and last.offline == @offline
}

// Returns each role's gaps in order of time.
pub fn find(
  rota: Rota,
  during: Window,
  presence: pure fn(Person) -> Presence,
  max_size: Size = max_report_size,
) -> List<Gap> {
  // Many roles share their backups, so each one's holders are worked out just once.
  roles = rota.schedule.roles.all().keys()
  timelines = Map.of(roles, role => (role, timeline(rota, role, during)))
  var gaps = List<Gap>(), size = 0
  for role in roles {
    ladder = rota.schedule.ladder(role)
    var from = during.from
    while from < during.until {
      (until, unreachable) = look_up_ladder(ladder, timelines, from, presence)
      if unreachable is some(offline) {
        gap = Gap { role, window: Window { from, until }, offline }
        if gaps.last() is some(last) and gap.carries_on_from(last) {
          gaps[gaps.size - 1].window = Window { from: last.window.from, until }
        } else {
          size += 1 + offline.size
          if size > max_size { fail Refusal.long_report }
          gaps.push(gap)
        }
      }

      from = until
    }
  }

  gaps
}

// A role has one holder, or none, from the end of the stint before this one.
data Stint { holder: Person?, until: Moment }

// Returns stints that fill the window.
fn timeline(rota: Rota, role: RoleName, during: Window) -> List<Stint> {
  var stints = List<Stint>(), from = during.from
  while from < during.until {
    until = min(next_change(rota, role, from) else during.until, during.until)
    holder = rota.holder(role, from)?.person

    // Each stint is work for every role below this one, even if it adds no line to the report.
    if stints.last() is some(last) and last.holder == holder { _ = stints.pop() }
    stints.push(Stint { holder, until })
    from = until
  }

  stints
}

// Returns how long things stay as they are at this moment, and the holders who are offline, or none
// if someone can be reached.
fn look_up_ladder(
  ladder: [RoleName],
  timelines: Map<RoleName, List<Stint>>,
  moment: Moment,
  presence: pure fn(Person) -> Presence,
) -> (Moment, List<Person>?) {
  var until = stint_at(timelines[ladder[0]], moment).until, offline = Set<Person>()
  for role in ladder {
    stint = stint_at(timelines[role], moment)
    until = min(until, stint.until)
    holder = stint.holder else continue
    match presence(holder) {
      :dialed_in => return (until, none)
      :offline => _ = offline.add(holder)
      :not_on_staff => {}
    }
  }

  (until, offline.keys())
}

fn stint_at(stints: [Stint], moment: Moment) -> read Stint {
  stints[stints.partition_point(stint => stint.until <= moment)]
}

// Returns the first moment after this one at which the role's holder may be someone else.
fn next_change(rota: Rota, role: RoleName, moment: Moment) -> Moment? {
  shift = try rota.schedule.next_shift(role, moment)
  if not shift.window.has(moment) { return shift.window.from }

  var earliest = shift.window.until
  handover = rota.covers.follow(shift.person, moment)
  for person in handover.away + [handover.person] {
    for cover in rota.covers.of(person) {
      for edge in [cover.window.from, cover.window.until] {
        if edge > moment { earliest = min(earliest, edge) }
      }
    }
  }

  earliest
}
