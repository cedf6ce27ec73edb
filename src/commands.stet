// The requests that change the rota. Each edits a draft, which is discarded if it's refused.
import ./names { Person, RoleName }
import ./notices { News }
import ./offers { Offer, OfferId }
import ./protocol { Arrangement, Change, Plan }
import ./refusal { Refusal }
import ./rota { Rota }
import ./staff { Staff }

// Who is asking, and when.
pub data Context { me: Person, staff: Staff, now: Moment }

fn Context.check_on_staff(self, person: Person) {
  if not @staff.has(person) { fail Refusal.no_such_person }
}

pub fn Context.check_coordinator(self) {
  if not @staff.is_coordinator(@me) { fail Refusal.not_allowed }
}

// The reply, and news for the other people who are affected, to send once the change is saved.
pub data Outcome { reply: Text = "OK", news: News? = none, affected: List<Person> = [] }

// Returns the offer that this request accepts, if it's open and was made to whoever is asking.
spec fn accepted(rota: Rota, change: Change, me: Person) -> Offer? {
  if change is :arrange(:accept(id)) and rota.offers.lookup(id) is some(offer) and offer.to == me {
    offer
  } else {
    none
  }
}

// Whether this is the very offer that the request makes.
spec fn asks_for(change: Change, me: Person, offer: Offer) -> Bool {
  offer.from == me and match (change, offer.deal) {
    (:arrange(:ask_cover(by, asked)), :cover(window)) => offer.to == by and window == asked
    (:arrange(:ask_swap(my_role, my_time, their_role, their_time)), :swap(given, taken)) =>
      given.role == my_role
        and given.window.has(my_time)
        and taken.role == their_role
        and taken.window.has(their_time)
    else => false
  }
}

pub fn apply(edit rota: Rota, change: Change, context: Context) -> Outcome {
  spec was = old rota
  spec me = context.me
  spec is_coordinator = context.staff.is_coordinator(me)

  // **Nothing unagreed.** Only a coordinator changes a role, or a shift other than by a swap that
  // the two people who have its shifts agreed to.
  claim if succeeds and not is_coordinator and was.schedule.is_orderly() and was.offers.are_fair() {
    identical(rota.schedule, was.schedule)
      or (accepted(was, change, me) is some(offer)
        and offer.deal is :swap(given, taken)
        and given.person == offer.from
        and taken.person == me
        and was.schedule.has_shift(given)
        and was.schedule.has_shift(taken)
        and rota.schedule.is_swap_of(was.schedule, given, taken)
        and identical(rota.schedule.roles, was.schedule.roles))
  }

  // Nobody covers for someone except by accepting that person's offer, for the time that it names,
  // or because a coordinator has extended the cover that they already gave.
  claim every away: Person, moment: Moment {
    if succeeds
        and rota.covers.next(away, moment) is some(by)
        and was.covers.next(away, moment) != by {
      if change is :plan(:extend_cover(named, within, until)) {
        is_coordinator
          and named == away
          and was.covers.next(away, within) == by
          and within < moment < until
      } else {
        by == me
          and accepted(was, change, me) is some(offer)
          and offer.from == away
          and offer.deal is :cover(window)
          and window.has(moment)
      }
    }
  }

  // Nobody gets their calls back early, unless they or a coordinator cancel their cover.
  claim every away: Person, moment: Moment {
    if succeeds
        and context.now <= moment
        and was.covers.next(away, moment) is some(by)
        and rota.covers.next(away, moment) != by {
      change is :arrange(:end_cover(named, _)) and named == away and (away == me or is_coordinator)
    }
  }

  // Whoever is told that they've cancelled cover has given back some calls that are still to come.
  claim if succeeds and change is :arrange(:end_cover(away, _)) {
    any moment: Moment {
      context.now <= moment
        and was.covers.next(away, moment) is not none
        and rota.covers.next(away, moment) is none
    }
  }

  // An offer is only made by the person that it's from, and is never altered. It gets a new number.
  claim every id: OfferId {
    if succeeds
        and was.schedule.is_orderly()
        and rota.offers.lookup(id) is some(offer)
        and was.offers.lookup(id) != offer {
      asks_for(change, me, offer) and was.offers.made < Int(id) <= rota.offers.made
    }
  }

  claim was.offers.made <= rota.offers.made

  // `ACCEPT` works whenever the rota allows it, and does what was offered.
  claim if accepted(was, change, me) is some(offer) and was.schedule.is_orderly() {
    succeeds
        == (was.allows(offer, context.staff, context.now) and was.has_room_for(offer, context.now))
      and if succeeds { rota.carries_out(was, offer, context.now) }
  }

  // `EXTEND` works for a coordinator whenever the rota allows it, and only moves one cover's end.
  claim if change is :plan(:extend_cover(away, moment, until)) {
    succeeds
        == (is_coordinator
          and was.covers.can_extend(away, moment, until, context.staff, context.now))
      and identical(rota.schedule, was.schedule)
      and identical(rota.offers, was.offers)
      and if succeeds {
        rota.covers.is_extension_of(was.covers, away, moment, until)
      } else {
        identical(rota.covers, was.covers)
      }
  }

  // Neither hands a role to someone who isn't on the staff list that came with the request.
  claim every person: Person, role: RoleName, moment: Moment {
    if succeeds
        and change is :arrange(:accept(_)) | :plan(:extend_cover(_, _, _))
        and was.schedule.is_orderly()
        and context.now <= moment
        and rota.holds(person, role, moment) {
      context.staff.has(person) or was.holds(person, role, moment)
    }
  }

  match change {
    :plan(planned) => plan(edit rota, planned, context)
    :arrange(arranged) => arrange(edit rota, arranged, context)
  }
}

fn plan(edit rota: Rota, change: Plan, context: Context) -> Outcome {
  context.check_coordinator()
  now = context.now
  match change {
    :set_role(role, backup) => rota.schedule.set_role(role, backup)
    :retire_role(role) => rota.schedule.retire_role(role, now)
    :add_shift(shift) => {
      context.check_on_staff(shift.person)
      rota.schedule.add_shift(shift, now)
    }
    :reassign(role, moment, person) => {
      context.check_on_staff(person)
      rota.schedule.reassign(role, moment, person, now)
    }
    :remove_shift(role, moment) => rota.schedule.remove_shift(role, moment, now)
    :extend_cover(away, moment, until) => {
      cover = rota.covers.extend(away, moment, until, context.staff, now)
      return Outcome { news: :extended(away, cover), affected: [away, cover.by] }
    }
  }

  Outcome {}
}

fn arrange(edit rota: Rota, change: Arrangement, context: Context) -> Outcome {
  (me, now) = (context.me, context.now)
  match change {
    :ask_cover(by, window) =>
      propose(edit rota, Offer { from: me, to: by, deal: :cover(window) }, context)
    :ask_swap(my_role, my_time, their_role, their_time) => {
      given = rota.schedule.find_shift(my_role, my_time, now)
      taken = rota.schedule.find_shift(their_role, their_time, now)
      if given.person != me or taken.person == me { fail Refusal.not_your_shift }
      propose(edit rota, Offer { from: me, to: taken.person, deal: :swap(given, taken) }, context)
    }
    :accept(id) => {
      offer = rota.accept(id, me, context.staff, now)
      Outcome { news: :accepted(id, offer), affected: [offer.from] }
    }
    :reject(id) => {
      offer = rota.offers.close(id, me, now)
      Outcome { news: :rejected(id, offer), affected: [offer.from, offer.to] }
    }
    :end_cover(away, moment) => {
      // Whoever is covering can't end it, since calls would go back to someone in surgery.
      if away != me { context.check_coordinator() }
      cover = rota.covers.end(away, moment, now)
      Outcome { news: :uncovered(away, cover), affected: [away, cover.by] }
    }
  }
}

fn propose(edit rota: Rota, offer: Offer, context: Context) -> Outcome {
  id = rota.propose(offer, context.staff, context.now)
  Outcome { reply: "OK {id}", news: :offer(id, offer), affected: [offer.to] }
}
