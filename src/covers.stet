// Temporary cover. While someone is away, all of their calls go to the person who covers for them,
// who may have cover too.
part loops

import server/store
import ./names { Person }
import ./refusal { Refusal }
import ./staff { Staff }
import ./window { Window }

const max_covers_per_person = 100

pub data Cover { by: Person, window: Window }

pub fn Cover.describe(self) -> Text { "{@by} {@window.format()}" }

// One person's covers, which never overlap.
data Absences { covers: List<Cover> }
  where every i in 0..covers.size {
    every j in 0..i { not covers[i].window.overlaps(covers[j].window) }
  }

pub type Covers {
  // A table only counts its edits if it keeps some history. The history is never read, but the
  // count is how waiting calls notice that a role may have changed hands (see `Rota.edition`).
  absences: store.Table<Person, Absences> = store.Table(max_history: 1),
}

pub Covers is store.Tables

pub fn Covers.new() -> Covers { Covers {} }

pub fn Covers.edits(self) -> Int { @absences.watch_position() }

pub fn Covers.of(self, away: Person) -> List<Cover> {
  claim result == @listed(away)

  @absences.get(away)?.covers else []
}

// Returns this person's covers that aren't over, in order of time.
pub fn Covers.to_come(self, away: Person, now: Moment) -> List<Cover> {
  @of(away).filter(cover => not cover.window.is_over(now)).sorted_by(cover => cover.window.from)
}

// Returns everyone who has cover, even if it's over.
pub fn Covers.people(self) -> List<Person> { @absences.all().keys() }

// Returns who covers for this person at that moment, or none if they aren't away.
pub fn Covers.stand_in(self, away: Person, moment: Moment) -> Person? {
  claim result == @next(away, moment)

  @of(away).first_where(cover => cover.window.has(moment))?.by
}

// Where a call for someone ends up. `away` is who it skips, beginning with that someone.
pub data Handover { person: Person, away: List<Person> }

pub fn Covers.follow(self, first: Person, moment: Moment) -> Handover {
  // It follows the covers all the way, to someone who isn't away.
  claim @reaches(moment, first, result.person, result.away.size)
  claim @next(result.person, moment) is none
  claim every last: Person { @ends_with(moment, first, last) == (last == result.person) }

  var person = first, away = List<Person>()
  while @stand_in(person, moment) is some(next) {
    // The call has got as far as `person`, and each turn takes it one cover further.
    invariant @reaches(moment, first, person, away.size)

    proof joined(self, moment, first, person, next, away.size, 1)
    away.push(person)
    person = next
  }

  prove every last: Person {
    if @ends_with(moment, first, last) { last == person }
  } by {
    one_end(self, moment, first, last, person)
  }

  Handover { person, away }
}

// Returns whether calls for `person` would get to `target` at any moment in the window. A chain
// only counts while all of its covers are in force, so the window narrows at each step.
fn Covers.leads_to(self, person: Person, target: Person, during: Window) -> Bool {
  claim result == any moment: Moment { during.has(moment) and @gets_to(moment, person, target) }

  prove every moment: Moment {
    @gets_to(moment, person, target)
      == (person == target or (@next(person, moment) is some(by) and @gets_to(moment, by, target)))
  } by {
    one_hop(self, moment, person, target)
  }

  if person == target { return true }
  covers = @of(person)
  for done, cover in covers {
    invariant every i in 0..done {
      every moment: Moment {
        not (during.has(moment)
          and covers[i].window.has(moment)
          and @gets_to(moment, covers[i].by, target))
      }
    }

    // allow(may-not-terminate): there are no loops, so a chain is no longer than the staff list
    if cover.window.shared_with(during) is some(both) and @leads_to(cover.by, target, both) {
      return true
    }
  }

  false
}

// Returns whether calls for `person` end up with someone on the staff at every moment in the
// window. They may pass through someone who has left, if that person has cover too.
fn Covers.leads_to_staff(self, person: Person, during: Window, staff: Staff) -> Bool {
  claim result == @ends_on_staff(person, during, staff)

  prove every moment: Moment, last: Person {
    @ends_with(moment, person, last)
      == if @next(person, moment) is some(by) {
        @ends_with(moment, by, last)
      } else {
        last == person
      }
  } by {
    one_hop(self, moment, person, last)
  }

  if not staff.has(person) and not @is_away_throughout(person, during) { return false }
  covers = @of(person)
  for done, cover in covers {
    invariant every i in 0..done {
      every moment: Moment, last: Person {
        if during.has(moment)
            and covers[i].window.has(moment)
            and @ends_with(moment, covers[i].by, last) {
          staff.has(last)
        }
      }
    }

    both = cover.window.shared_with(during) else continue

    // allow(may-not-terminate): there are no loops, so a chain is no longer than the staff list
    if not @leads_to_staff(cover.by, both, staff) { return false }
  }

  true
}

fn Covers.is_away_throughout(self, person: Person, during: Window) -> Bool {
  claim result == every moment: Moment {
    if during.has(moment) { @next(person, moment) is not none }
  }

  covers = @of(person)
  var from = during.from
  while from < during.until {
    cover = covers.first_where(each => each.window.has(from)) else return false
    from = cover.window.until
  }

  true
}

// Whether, all through the cover, `away` has no other and calls for the stand-in don't get to them.
pub spec fn Covers.fits(self, away: Person, cover: Cover) -> Bool {
  every moment: Moment {
    if cover.window.has(moment) {
      @next(away, moment) is none and not @gets_to(moment, cover.by, away)
    }
  }
}

pub fn Covers.check_fits(self, away: Person, cover: Cover) {
  claim succeeds == @fits(away, cover)

  // Cover is only called a loop if it would be one.
  claim if fails Refusal.cover_loop {
    any moment: Moment {
      cover.window.has(moment) and @gets_to(moment, cover.by, away)
    }
  }

  if @of(away).any(other => other.window.overlaps(cover.window)) { fail Refusal.overlap }

  if @leads_to(cover.by, away, cover.window) { fail Refusal.cover_loop }
}

// Whoever takes on calls may have cover of their own, by someone who has left since agreeing to it.
pub fn Covers.check_can_take(self, person: Person, during: Window, staff: Staff) {
  if not @leads_to_staff(person, during, staff) { fail Refusal.stand_in_left }
}

pub fn Covers.add(edit self, away: Person, cover: Cover) {
  claim if (old self).is_loop_free() { @is_loop_free() }
  claim succeeds
    == ((old self).fits(away, cover) and (old self).listed(away).size < max_covers_per_person)
  claim every person: Person, moment: Moment {
    if succeeds and person == away and cover.window.has(moment) {
      (old self).next(person, moment) is none and @next(person, moment) == cover.by
    } else {
      @next(person, moment) == (old self).next(person, moment)
    }
  }

  spec was = self
  @check_fits(away, cover)
  var covers = @of(away)
  if covers.size >= max_covers_per_person { fail Refusal.too_many }
  covers.push(cover)
  @absences.put(away, Absences { covers })
  proof stays_loop_free(was, self, away, cover)
}

// Returns the cover that's in force at that moment, so long as it can still be changed.
fn Covers.find(self, away: Person, moment: Moment, now: Moment) -> Cover {
  found = @of(away).first_where(cover => cover.window.has(moment)) else fail Refusal.no_such_cover
  if found.window.is_over(now) { fail Refusal.past }
  found
}

// Whether there's nothing against moving the end of that cover to `until`.
pub spec fn Covers.can_extend(
  self,
  away: Person,
  moment: Moment,
  until: Moment,
  staff: Staff,
  now: Moment,
) -> Bool {
  @cover_at(away, moment) is some(cover)
    and now < cover.window.until
    and Window.between(cover.window.until, until) is some(added)
    and @fits(away, Cover { by: cover.by, window: added })
    and @ends_on_staff(cover.by, added, staff)
}

// Whether this is `earlier` with that cover ending at `until`, and no other change.
pub spec fn Covers.is_extension_of(
  self,
  earlier: Covers,
  away: Person,
  moment: Moment,
  until: Moment,
) -> Bool {
  earlier.cover_at(away, moment) is some(shorter) and every person: Person, at: Moment {
    if person == away and shorter.window.from <= at < until {
      @cover_at(person, at) is some(longer)
        and longer.by == shorter.by
        and longer.window.from == shorter.window.from
        and longer.window.until == until
    } else {
      @cover_at(person, at) == earlier.cover_at(person, at)
    }
  }
}

// Moves the end of the cover that's in force at that moment, and returns it as it now is. The added
// time is checked as new cover would be.
pub fn Covers.extend(
  edit self,
  away: Person,
  moment: Moment,
  until: Moment,
  staff: Staff,
  now: Moment,
) -> Cover {
  claim if (old self).is_loop_free() { @is_loop_free() }
  claim succeeds == (old self).can_extend(away, moment, until, staff, now)
  claim if succeeds {
    @is_extension_of(old self, away, moment, until) and @cover_at(away, moment) == result
  } else {
    identical(self, old self)
  }

  // It takes no time away from any cover.
  claim every person: Person, at: Moment {
    (old self).next(person, at) is none or @next(person, at) == (old self).next(person, at)
  }

  // Calls end up where they did before, or else with someone on the staff.
  claim every at: Moment, person: Person, last: Person {
    if @ends_with(at, person, last) { (old self).ends_with(at, person, last) or staff.has(last) }
  }

  spec was = self
  shorter = @find(away, moment, now)
  added = Window.between(shorter.window.until, until) else fail Refusal.not_later
  @check_fits(away, Cover { by: shorter.by, window: added })
  @check_can_take(shorter.by, added, staff)

  longer = Cover { by: shorter.by, window: Window { from: shorter.window.from, until } }
  covers = @of(away).map(cover => if cover == shorter { longer } else { cover })
  @absences.put(away, Absences { covers })
  prove every person: Person, at: Moment {
    @next(person, at)
      == if person == away and added.has(at) { some(shorter.by) } else { was.next(person, at) }
  }

  proof stays_loop_free(was, self, away, Cover { by: shorter.by, window: added })
  prove every at: Moment, person: Person, last: Person {
    if @ends_with(at, person, last) { was.ends_with(at, person, last) or staff.has(last) }
  } by {
    if added.has(at) {
      ends_as_before(was, self, at, away, shorter.by, person, last)
    } else {
      same_ways(was, self, at, person, last)
    }
  }

  longer
}

// Ends the cover that's in force at that moment, and returns it.
pub fn Covers.end(edit self, away: Person, moment: Moment, now: Moment) -> Cover {
  claim if succeeds {
    now < result.window.until and (old self).next(away, max(now, result.window.from)) is not none
  }

  claim every person: Person, at: Moment {
    @next(person, at)
      == if succeeds and person == away and result.window.has(at) {
        none
      } else {
        (old self).next(person, at)
      }
  }

  ended = @find(away, moment, now)
  @keep_only(away, cover => cover != ended)
  ended
}

pub fn Covers.forget_past(edit self, away: Person, now: Moment) {
  claim every person: Person, moment: Moment {
    @next(person, moment) == (old self).next(person, moment)
      or (moment < now and @next(person, moment) is none)
  }

  claim @listed(away).size == (old self).count_to_come(away, now)
  claim every cover: Cover {
    if now <= cover.window.from { @fits(away, cover) == (old self).fits(away, cover) }
  }

  spec was = self
  @keep_only(away, cover => not cover.window.is_over(now))
  prove every moment: Moment, person: Person {
    if now <= moment {
      @gets_to(moment, person, away) == was.gets_to(moment, person, away)
    }
  } by {
    same_ways(was, self, moment, person, away)
    same_ways(self, was, moment, person, away)
  }
}

fn Covers.keep_only(edit self, away: Person, is_kept: pure fn(Cover) -> Bool) {
  claim if (old self).is_loop_free() { @is_loop_free() }
  claim every person: Person {
    @listed(person)
      == if person == away {
        (old self).listed(away).filter(is_kept)
      } else {
        (old self).listed(person)
      }
  }

  spec was = self
  covers = @of(away).filter(is_kept)
  if covers.is_empty() { @absences.remove(away) } else { @absences.put(away, Absences { covers }) }
  prove every moment: Moment, person: Person, hops: Size {
    if was.is_loop_free() { not @comes_back(moment, person, hops) }
  } by {
    no_loop_from_less(was, self, moment, person, hops)
  }
}
