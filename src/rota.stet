// Everything that's saved, and who it says holds a role.
import server/saved_state
import server/store
import ./covers { Cover, Covers }
import ./names { Person, RoleName }
import ./offers { Offer, OfferId, Offers }
import ./refusal { Refusal }
import ./schedule { Schedule, Shift }
import ./staff { Staff }
import ./window { Window }

pub type Rota {
  pub schedule: Schedule = Schedule.new(),
  pub covers: Covers = Covers.new(),
  pub offers: Offers = Offers.new(),
}

pub Rota is store.Tables

pub const database = saved_state.Database<Rota>.new()

pub fn Rota.new() -> Rota { Rota {} }

pub Rota is saved_state.Stored {
  fn rules(before: Rota, after: Rota, edit tx: saved_state.Tx) {
    // **No loops.** No change that's saved, by any command, makes cover go round in a loop.
    if not tx.skips_proof {
      proved require if before.covers.is_loop_free() { after.covers.is_loop_free() }
      proved require if before.schedule.is_orderly() { after.schedule.is_orderly() }
      proved require if before.offers.are_fair() { after.offers.are_fair() }
    }
  }
}

// ## Holders

// Who takes a role's calls. `away` is who they're covering for, beginning with whoever has the
// shift.
pub data Holder { person: Person, away: List<Person>, swapped_with: Person? }

// Whether this person is at the end of the chain of cover from whoever has the role's shift.
pub spec fn Rota.holds(self, person: Person, role: RoleName, moment: Moment) -> Bool {
  any scheduled: Person {
    @schedule.is_on(scheduled, role, moment) and @covers.ends_with(moment, scheduled, person)
  }
}

pub fn Rota.holder(self, role: RoleName, moment: Moment) -> Holder? {
  // **No holes.** Whatever cover there is, a role with a shift on has a holder, who isn't away.
  claim (result is none) == (@schedule.shift_at(role, moment) is none)
  claim if result is some(holder) and @schedule.shift_at(role, moment) is some(shift) {
    @covers.reaches(moment, shift.person, holder.person, holder.away.size)
      and @covers.next(holder.person, moment) is none
  }

  claim every person: Person {
    if @schedule.is_orderly() { @holds(person, role, moment) == (result?.person == person) }
  }

  shift = try @schedule.shift_at(role, moment)
  handover = @covers.follow(shift.person, moment)
  Holder { person: handover.person, away: handover.away, swapped_with: shift.swapped_with }
}

// Says why this person is the holder, as in "cy is covering for bo, who is on the schedule".
pub fn Holder.explain(self) -> Text {
  var reason = "{@person} is "
  for absentee in reverse @away { reason.add("covering for {absentee}, who is ") }

  reason
    + if @swapped_with is some(other) { "on by a swap with {other}" } else { "on the schedule" }
}

// While this stays the same, so does every role's holder, since the rota's times are whole seconds.
pub data Edition { second: Moment, shift_edits: Int, cover_edits: Int }

pub fn Rota.edition(self, now: Moment) -> Edition {
  Edition {
    second: now.round_down(1s),
    shift_edits: @schedule.shift_edits(),
    cover_edits: @covers.edits(),
  }
}

// ## Offers

// Whether there's nothing against this offer.
pub spec fn Rota.allows(self, offer: Offer, staff: Staff, now: Moment) -> Bool {
  staff.has(offer.from) and staff.has(offer.to) and match offer.deal {
    :cover(window) => window.rest(now) is some(rest)
      and @covers.fits(offer.from, Cover { by: offer.to, window: rest })
      and @covers.ends_on_staff(offer.to, rest, staff)
    :swap(given, taken) => @allows_giving(given, taken.person, staff, now)
      and @allows_giving(taken, given.person, staff, now)
  }
}

spec fn Rota.allows_giving(self, shift: Shift, to: Person, staff: Staff, now: Moment) -> Bool {
  @schedule.has_shift(shift)
    and shift.window.rest(now) is some(rest)
    and @covers.ends_on_staff(to, rest, staff)
}

pub spec fn Rota.has_room_for(self, offer: Offer, now: Moment) -> Bool {
  offer.deal is :swap(_, _) or @covers.count_to_come(offer.from, now) < 100
}

// Whether this is `earlier` with the offer carried out, and no other change to shifts or to cover
// from now on.
pub spec fn Rota.carries_out(self, earlier: Rota, offer: Offer, now: Moment) -> Bool {
  match offer.deal {
    :cover(window) => identical(@schedule, earlier.schedule)
      and every person: Person, moment: Moment {
        if now <= moment {
          @covers.next(person, moment)
            == if person == offer.from and window.has(moment) {
              some(offer.to)
            } else {
              earlier.covers.next(person, moment)
            }
        }
      }
    :swap(given, taken) =>
      identical(@covers, earlier.covers) and @schedule.is_swap_of(earlier.schedule, given, taken)
  }
}

// An offer with something against it is refused at once. It's checked again when it's accepted.
pub fn Rota.propose(edit self, offer: Offer, staff: Staff, now: Moment) -> OfferId {
  claim if succeeds {
    (old self).allows(offer, staff, now) and @offers.lookup(result) == offer
  }

  claim if (old self).allows(offer, staff, now) and (old @offers).count_from(offer.from) < 100 {
    succeeds
  }

  @check_offer(offer, staff, now)
  @offers.add(offer, now)
}

pub fn Rota.accept(edit self, id: OfferId, me: Person, staff: Staff, now: Moment) -> Offer {
  claim every role: RoleName, moment: Moment {
    @schedule.is_staffed(role, moment) == (old @schedule).is_staffed(role, moment)
  }

  // **No holes.** A role that had a holder at any moment still has one.
  claim every role: RoleName, moment: Moment {
    if (old @schedule).is_orderly() and (old self).holder(role, moment) is not none {
      @holder(role, moment) is not none
    }
  }

  // And if that was someone on the staff, it still is.
  claim every role: RoleName, moment: Moment {
    if succeeds
        and (old @schedule).is_orderly()
        and now <= moment
        and (old self).holder(role, moment) is some(earlier)
        and staff.has(earlier.person) {
      @holder(role, moment) is some(later) and staff.has(later.person)
    }
  }

  // Someone who has left the staff never comes to hold a role, now or later.
  claim every person: Person, role: RoleName, moment: Moment {
    if succeeds
        and (old @schedule).is_orderly()
        and now <= moment
        and @holds(person, role, moment) {
      staff.has(person) or (old self).holds(person, role, moment)
    }
  }

  // Only the person who was asked can accept.
  claim if succeeds { (old @offers).lookup(id) == result and result.to == me }

  // They always can, unless there's something against it.
  claim succeeds
    == ((old @offers).lookup(id) is some(offer)
      and offer.to == me
      and (old self).allows(offer, staff, now)
      and (old self).has_room_for(offer, now))

  // Then what was offered happens, and it can't be accepted again.
  claim if succeeds and (old @schedule).is_orderly() { @carries_out(old self, result, now) }
  claim if succeeds { @offers.lookup(id) is none }

  offer = @offers.close(id, me, now)
  if offer.to != me { fail Refusal.not_allowed }
  @check_offer(offer, staff, now)
  match offer.deal {
    :cover(window) => {
      spec was = @covers
      @covers.forget_past(offer.from, now)
      @covers.add(offer.from, Cover { by: offer.to, window: from_now(window, now) })
      prove every moment: Moment, person: Person, last: Person {
        if now <= moment and @covers.ends_with(moment, person, last) {
          was.ends_with(moment, person, last) or staff.has(last)
        }
      } by {
        if window.has(moment) {
          covers.ends_as_before(was, @covers, moment, offer.from, offer.to, person, last)
        } else {
          covers.same_ways(was, @covers, moment, person, last)
        }
      }
    }
    :swap(given, taken) => @schedule.swap(given, taken)
  }

  offer
}

fn Rota.check_offer(self, offer: Offer, staff: Staff, now: Moment) {
  claim succeeds == @allows(offer, staff, now)

  if not staff.has(offer.from) or not staff.has(offer.to) { fail Refusal.no_such_person }
  match offer.deal {
    :cover(window) => {
      @covers.check_fits(offer.from, Cover { by: offer.to, window: from_now(window, now) })
      @covers.check_can_take(offer.to, from_now(window, now), staff)
    }
    :swap(given, taken) => {
      @schedule.check_swap(given, taken)
      @covers.check_can_take(taken.person, from_now(given.window, now), staff)
      @covers.check_can_take(given.person, from_now(taken.window, now), staff)
    }
  }
}

// What's past is left out, so that cover which has ended can't count against an offer.
fn from_now(asked: Window, now: Moment) -> Window { asked.rest(now) else fail Refusal.past }
