// Where cover takes a call, what it means to loop, and the lemmas about both. None of this runs.
part of covers

spec fn Covers.listed(self, away: Person) -> [Cover] {
  if @absences.row(away) is some(row) { row.covers } else { [] }
}

pub spec fn Covers.count_to_come(self, away: Person, now: Moment) -> Int {
  @listed(away).count(cover => now < cover.window.until)
}

// The cover that this person has at that moment.
spec fn Covers.cover_at(self, away: Person, moment: Moment) -> Cover? {
  @listed(away).first_where(cover => cover.window.from <= moment < cover.window.until)
}

// Who covers for this person at that moment.
pub spec fn Covers.next(self, away: Person, moment: Moment) -> Person? {
  @cover_at(away, moment)?.by
}

// Whether a call for `person` gets to `target` by following at most `hops` covers.
pub spec fn Covers.reaches(
  self,
  moment: Moment,
  person: Person,
  target: Person,
  hops: Int,
) -> Bool {
  person == target
    or (hops > 0 and @next(person, moment) is some(by) and @reaches(moment, by, target, hops - 1))
}

spec data Hops { count: Int }  // It has no limit, as a plain Int would.

// Whether a call for `person` gets to `target`, after any number of covers or none.
pub spec fn Covers.gets_to(self, moment: Moment, person: Person, target: Person) -> Bool {
  any hops: Hops { @reaches(moment, person, target, hops.count) }
}

// Whether `last` is who takes the calls for `person`.
pub spec fn Covers.ends_with(self, moment: Moment, person: Person, last: Person) -> Bool {
  @gets_to(moment, person, last) and @next(last, moment) is none
}

// Whether the calls for `person` are only ever taken by someone on the staff.
pub spec fn Covers.ends_on_staff(self, person: Person, during: Window, staff: Staff) -> Bool {
  every moment: Moment, last: Person {
    if during.has(moment) and @ends_with(moment, person, last) { staff.has(last) }
  }
}

spec fn Covers.comes_back(self, moment: Moment, person: Person, hops: Int) -> Bool {
  @next(person, moment) is some(by) and @reaches(moment, by, person, hops)
}

// At no moment does a call for anyone come back to them, however many covers it follows.
pub spec fn Covers.is_loop_free(self) -> Bool {
  every moment: Moment, person: Person, hops: Size { not @comes_back(moment, person, hops) }
}

pub proof fn no_loops_at_first() { claim Covers.new().is_loop_free() }

proof fn more_hops(
  covers: Covers,
  moment: Moment,
  person: Person,
  target: Person,
  hops: Int,
  more: Int,
) {
  require hops <= more
  claim if covers.reaches(moment, person, target, hops) {
    covers.reaches(moment, person, target, more)
  }

  if hops > 0 and covers.next(person, moment) is some(by) {
    more_hops(covers, moment, by, target, hops - 1, more - 1)
  }
}

proof fn joined(
  covers: Covers,
  moment: Moment,
  first: Person,
  middle: Person,
  last: Person,
  hops: Int,
  more: Int,
) {
  require more >= 0,
    covers.reaches(moment, first, middle, hops),
    covers.reaches(moment, middle, last, more)
  claim covers.reaches(moment, first, last, max(hops, 0) + more)
  decreases max(hops, 0)

  if first == middle {
    more_hops(covers, moment, middle, last, more, max(hops, 0) + more)
  } else if covers.next(first, moment) is some(by) {
    joined(covers, moment, by, middle, last, hops - 1, more)
  }
}

proof fn in_hops(covers: Covers, moment: Moment, person: Person, target: Person, hops: Hops) {
  claim if covers.reaches(moment, person, target, hops.count) {
    covers.gets_to(moment, person, target)
  }
}

proof fn one_hop(covers: Covers, moment: Moment, person: Person, target: Person) {
  claim covers.gets_to(moment, person, target)
    == (person == target
      or (covers.next(person, moment) is some(by) and covers.gets_to(moment, by, target)))

  in_hops(covers, moment, person, target, Hops { count: 0 })
  if covers.next(person, moment) is some(by) {
    prove every hops: Hops {
      if covers.reaches(moment, by, target, hops.count) { covers.gets_to(moment, person, target) }
    } by {
      more_hops(covers, moment, by, target, hops.count, max(hops.count, 0))
      in_hops(covers, moment, person, target, Hops { count: max(hops.count, 0) + 1 })
    }

    prove every hops: Hops {
      if person != target and covers.reaches(moment, person, target, hops.count) {
        covers.gets_to(moment, by, target)
      }
    } by {
      in_hops(covers, moment, by, target, Hops { count: hops.count - 1 })
    }
  }
}

// A call can only end up with one person.
pub proof fn one_end(covers: Covers, moment: Moment, person: Person, last: Person, other: Person) {
  claim if covers.ends_with(moment, person, last) and covers.ends_with(moment, person, other) {
    last == other
  }

  prove every hops: Hops, more: Hops {
    if covers.reaches(moment, person, last, hops.count)
        and covers.next(last, moment) is none
        and covers.reaches(moment, person, other, more.count)
        and covers.next(other, moment) is none {
      last == other
    }
  } by {
    one_end_in_hops(covers, moment, person, last, other, hops.count, more.count)
  }
}

proof fn one_end_in_hops(
  covers: Covers,
  moment: Moment,
  person: Person,
  last: Person,
  other: Person,
  hops: Int,
  more: Int,
) {
  require covers.reaches(moment, person, last, hops), covers.next(last, moment) is none
  require covers.reaches(moment, person, other, more), covers.next(other, moment) is none
  claim last == other
  decreases max(hops, 0)

  if covers.next(person, moment) is some(by) {
    one_end_in_hops(covers, moment, by, last, other, hops - 1, more - 1)
  }
}

// ## Adding cover

// At that moment, the only difference is that `by` may now cover for `away`.
pub spec fn gains(was: Covers, now: Covers, moment: Moment, away: Person, by: Person) -> Bool {
  every person: Person {
    now.next(person, moment) == was.next(person, moment)
      or (person == away and now.next(person, moment) == by)
  }
}

// A way through the covers either was there before, or goes to `away` and on from `by`.
proof fn split(
  was: Covers,
  now: Covers,
  moment: Moment,
  away: Person,
  by: Person,
  person: Person,
  target: Person,
  hops: Int,
) {
  require gains(was, now, moment, away, by), now.reaches(moment, person, target, hops)
  claim was.reaches(moment, person, target, hops)
    or (was.reaches(moment, person, away, hops) and was.reaches(moment, by, target, hops))

  decreases max(hops, 0)

  if person != target and now.next(person, moment) is some(next) {
    split(was, now, moment, away, by, next, target, hops - 1)
    more_hops(was, moment, by, target, hops - 1, hops)
  }
}

proof fn no_new_loop(
  was: Covers,
  now: Covers,
  moment: Moment,
  away: Person,
  by: Person,
  person: Person,
  hops: Int,
) {
  require gains(was, now, moment, away, by), not was.comes_back(moment, person, hops)
  require 0 <= hops <= 1 << 56
  require not was.gets_to(moment, by, away)
  claim not now.comes_back(moment, person, hops)

  if now.next(person, moment) is some(next) and now.reaches(moment, next, person, hops) {
    split(was, now, moment, away, by, next, person, hops)
    if person != away
        and was.reaches(moment, next, away, hops)
        and was.reaches(moment, by, person, hops) {
      joined(was, moment, by, person, away, hops, hops + 1)
    }
  }
}

// Cover that fits makes no loop, whether it's new or is time that's added to another.
proof fn stays_loop_free(was: Covers, now: Covers, away: Person, added: Cover) {
  require was.fits(away, added)
  require every person: Person, moment: Moment {
    now.next(person, moment)
      == if person == away and added.window.has(moment) {
        some(added.by)
      } else {
        was.next(person, moment)
      }
  }

  claim if was.is_loop_free() { now.is_loop_free() }

  prove every moment: Moment, person: Person, hops: Size {
    if was.is_loop_free() { not now.comes_back(moment, person, hops) }
  } by {
    if added.window.has(moment) {
      no_new_loop(was, now, moment, away, added.by, person, hops)
    } else {
      no_loop_from_less(was, now, moment, person, hops)
    }
  }
}

// A call ends up where it did before, or else where the calls for `by` did.
pub proof fn ends_as_before(
  was: Covers,
  now: Covers,
  moment: Moment,
  away: Person,
  by: Person,
  person: Person,
  last: Person,
) {
  require gains(was, now, moment, away, by), now.ends_with(moment, person, last)
  claim was.ends_with(moment, person, last) or was.ends_with(moment, by, last)

  prove every hops: Hops {
    if now.reaches(moment, person, last, hops.count) {
      was.gets_to(moment, person, last) or was.gets_to(moment, by, last)
    }
  } by {
    split(was, now, moment, away, by, person, last, hops.count)
  }
}

// ## Ending cover

// At that moment, there's no cover that wasn't there before.
spec fn loses(was: Covers, now: Covers, moment: Moment) -> Bool {
  every person: Person {
    now.next(person, moment) is none or now.next(person, moment) == was.next(person, moment)
  }
}

proof fn no_new_way(
  was: Covers,
  now: Covers,
  moment: Moment,
  person: Person,
  target: Person,
  hops: Int,
) {
  require loses(was, now, moment)
  claim if now.reaches(moment, person, target, hops) { was.reaches(moment, person, target, hops) }

  if hops > 0 and now.next(person, moment) is some(by) {
    no_new_way(was, now, moment, by, target, hops - 1)
  }
}

proof fn no_loop_from_less(was: Covers, now: Covers, moment: Moment, person: Person, hops: Int) {
  require loses(was, now, moment), not was.comes_back(moment, person, hops)
  claim not now.comes_back(moment, person, hops)

  if now.next(person, moment) is some(by) { no_new_way(was, now, moment, by, person, hops) }
}

pub proof fn same_ways(was: Covers, now: Covers, moment: Moment, person: Person, target: Person) {
  require every anyone: Person { now.next(anyone, moment) == was.next(anyone, moment) }
  claim if now.gets_to(moment, person, target) { was.gets_to(moment, person, target) }

  prove every hops: Hops {
    if now.reaches(moment, person, target, hops.count) { was.gets_to(moment, person, target) }
  } by {
    no_new_way(was, now, moment, person, target, hops.count)
  }
}
