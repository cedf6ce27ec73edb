// The requests that change the rota. Each edits a draft, which is discarded if it's refused.
import ./names { Person }
import ./protocol { Plan }
import ./refusal { Refusal }
import ./rota { Rota }
import ./staff { Staff }

// Who is asking, and when.
pub data Context { me: Person, staff: Staff, now: Moment }

fn Context.check_on_staff(self, person: Person) {
  if not @staff.has(person) { fail Refusal.no_such_person }
}

pub fn Context.check_coordinator(self) {
  if not @staff.is_coordinator(@me) { fail Refusal.not_allowed }
}

pub fn plan(edit rota: Rota, change: Plan, context: Context) {
  context.check_coordinator()
  now = context.now
  match change {
    :set_role(role, backup) => rota.schedule.set_role(role, backup)
    :retire_role(role) => rota.schedule.retire_role(role, now)
    :add_shift(shift) => {
      context.check_on_staff(shift.person)
      rota.schedule.add_shift(shift, now)
    }
    :reassign(role, moment, person) => {
      context.check_on_staff(person)
      rota.schedule.reassign(role, moment, person, now)
    }
    :remove_shift(role, moment) => rota.schedule.remove_shift(role, moment, now)
  }
}
