// Everything that's saved, and who it says holds a role.
import server/saved_state
import server/store
import ./covers { Covers }
import ./names { Person, RoleName }
import ./schedule { Schedule }

pub type Rota { pub schedule: Schedule = Schedule.new(), pub covers: Covers = Covers.new() }

pub Rota is store.Tables

pub const database = saved_state.Database<Rota>.new()

pub fn Rota.new() -> Rota { Rota {} }

pub Rota is saved_state.Stored {
  fn rules(_before: Rota, _after: Rota, edit _tx: saved_state.Tx) {}
}

// Who takes a role's calls. `away` is who they're covering for, beginning with whoever has the
// shift.
pub data Holder { person: Person, away: List<Person> }

pub fn Rota.holder(self, role: RoleName, moment: Moment) -> Holder? {
  shift = try @schedule.shift_at(role, moment)
  handover = @covers.follow(shift.person, moment)
  Holder { person: handover.person, away: handover.away }
}

// Says why this person is the holder, as in "cy is covering for bo, who is on the schedule".
pub fn Holder.explain(self) -> Text {
  var reason = "{@person} is "
  for absentee in reverse @away { reason.add("covering for {absentee}, who is ") }

  reason + "on the schedule"
}
