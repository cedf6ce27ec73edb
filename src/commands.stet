// The requests that change the rota. Each edits a draft, which is discarded if it's refused.
import ./names { Person }
import ./offers { Offer }
import ./protocol { Arrangement, Plan }
import ./refusal { Refusal }
import ./rota { Rota }
import ./staff { Staff }

// Who is asking, and when.
pub data Context { me: Person, staff: Staff, now: Moment }

fn Context.check_on_staff(self, person: Person) {
  if not @staff.has(person) { fail Refusal.no_such_person }
}

pub fn Context.check_coordinator(self) {
  if not @staff.is_coordinator(@me) { fail Refusal.not_allowed }
}

pub fn plan(edit rota: Rota, change: Plan, context: Context) {
  context.check_coordinator()
  now = context.now
  match change {
    :set_role(role, backup) => rota.schedule.set_role(role, backup)
    :retire_role(role) => rota.schedule.retire_role(role, now)
    :add_shift(shift) => {
      context.check_on_staff(shift.person)
      rota.schedule.add_shift(shift, now)
    }
    :reassign(role, moment, person) => {
      context.check_on_staff(person)
      rota.schedule.reassign(role, moment, person, now)
    }
    :remove_shift(role, moment) => rota.schedule.remove_shift(role, moment, now)
  }
}

// The reply, and a notice for the other people who are affected, to send once the change is saved.
pub data Outcome { reply: Text = "OK", notice: Text, affected: List<Person> }

pub fn arrange(edit rota: Rota, change: Arrangement, context: Context) -> Outcome {
  (me, now) = (context.me, context.now)
  match change {
    :ask_cover(by, window) =>
      propose(edit rota, Offer { from: me, to: by, deal: :cover(window) }, context)
    :ask_swap(my_role, my_time, their_role, their_time) => {
      given = rota.schedule.find_shift(my_role, my_time, now)
      taken = rota.schedule.find_shift(their_role, their_time, now)
      if given.person != me or taken.person == me { fail Refusal.not_your_shift }
      propose(edit rota, Offer { from: me, to: taken.person, deal: :swap(given, taken) }, context)
    }
    :accept(id) => {
      offer = rota.accept(id, me, context.staff, now)
      Outcome { notice: "ACCEPTED {id} {offer.describe()}", affected: [offer.from] }
    }
    :reject(id) => {
      offer = rota.offers.close(id, me, now)
      Outcome { notice: "REJECTED {id} {offer.describe()}", affected: [offer.from, offer.to] }
    }
    :end_cover(away, moment) => {
      // Whoever is covering can't end it, since calls would go back to someone in surgery.
      if away != me { context.check_coordinator() }
      cover = rota.covers.end(away, moment)
      Outcome {
        notice: "UNCOVERED {away} {cover.by} {cover.window.format()}",
        affected: [away, cover.by],
      }
    }
  }
}

fn propose(edit rota: Rota, offer: Offer, context: Context) -> Outcome {
  id = rota.propose(offer, context.staff, context.now)
  Outcome { reply: "OK {id}", notice: "OFFER {id} {offer.describe()}", affected: [offer.to] }
}
