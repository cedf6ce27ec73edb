// The roles, the backup that each one's calls climb to, and who works each shift.
import server/store
import ./names { Person, RoleName }
import ./refusal { Refusal }
import ./window { Window }

const max_roles = 1_000
const max_shifts_per_role = 1_200  // over a year, at three a day

pub data Role { backup: RoleName? }
pub data Shift { role: RoleName, window: Window, person: Person, swapped_with: Person? = none }

// A role's shifts never overlap, and are kept in order of their ends. So the first one that ends
// after a moment is the only one that can be on then.
type ShiftKey = (RoleName, Moment)

fn Shift.key(self) -> ShiftKey { (@role, @window.until) }

pub type Schedule {
  pub readonly roles: store.Table<RoleName, Role> = store.Table(),
  // A table only counts its edits if it keeps some history. The history is never read, but the
  // count is how waiting calls notice that a role may have changed hands (see `Rota.edition`).
  shifts: store.Table<ShiftKey, Shift> = store.Table(max_history: 1),
}

pub Schedule is store.Tables

pub fn Schedule.new() -> Schedule { Schedule {} }

// Whether any of the role's shifts is on at that moment.
pub spec fn Schedule.is_staffed(self, role: RoleName, moment: Moment) -> Bool {
  any until: Moment {
    @shifts.row((role, until)) is some(shift) and shift.window.has(moment)
  }
}

// Whether this person has one of the role's shifts at that moment.
pub spec fn Schedule.is_on(self, person: Person, role: RoleName, moment: Moment) -> Bool {
  any until: Moment {
    @shifts.row((role, until)) is some(shift)
      and shift.window.has(moment)
      and shift.person == person
  }
}

// Each shift is under its own key, and no two shifts of a role overlap.
pub spec fn Schedule.is_orderly(self) -> Bool {
  (every key: ShiftKey {
    if @shifts.row(key) is some(shift) { shift.key() == key }
  })
    and every role: RoleName, earlier: Moment, later: Moment {
      if earlier < later
          and @shifts.row((role, earlier)) is not none
          and @shifts.row((role, later)) is some(shift) {
        earlier <= shift.window.from
      }
    }
}

pub proof fn orderly_at_first() { claim Schedule.new().is_orderly() }

// ## Roles

pub fn Schedule.check_role(self, role: RoleName) {
  if not @roles.has(role) { fail Refusal.no_such_role }
}

// Adds a role, or changes its backup. Two wards may back each other up, so backups can form a ring.
pub fn Schedule.set_role(edit self, role: RoleName, backup: RoleName?) {
  if backup == role { fail Refusal.own_backup }
  if backup is some(other) { @check_role(other) }
  if not @roles.has(role) and @roles.size() >= max_roles { fail Refusal.too_many }
  @roles.put(role, Role { backup })
}

// Whether this is the role, its backup, that role's backup and so on, as far as they go with none
// twice.
pub spec fn Schedule.is_ladder(self, role: RoleName, ladder: [RoleName]) -> Bool {
  ladder.size > 0
    and ladder[0] == role
    and (every i in 1..ladder.size { @roles.row(ladder[i - 1])?.backup == ladder[i] })
    and (every j in 0..ladder.size {
      every i in 0..j { ladder[i] != ladder[j] }
    })
    and if @roles.row(ladder[ladder.size - 1])?.backup is some(backup) { ladder.has(backup) }
}

pub fn Schedule.ladder(self, role: RoleName) -> List<RoleName> {
  claim @is_ladder(role, result)

  var seen = Set<RoleName>(), step = role
  while seen.add(step) {
    spec climbed = seen.keys()

    invariant if climbed.is_empty() {
      step == role
    } else {
      climbed[0] == role and @roles.row(climbed[climbed.size - 1])?.backup == step
    }

    invariant every i in 1..climbed.size { @roles.row(climbed[i - 1])?.backup == climbed[i] }

    step = @roles.get(step)?.backup else break
  }

  seen.keys()
}

// Removes a role that has no shifts to come, and that no other relies on.
pub fn Schedule.retire_role(edit self, role: RoleName, now: Moment) {
  @check_role(role)
  is_backup = @roles.all().values().any(other => other.backup == role)
  if is_backup or @next_shift(role, now) is not none { fail Refusal.in_use }
  @forget_past_shifts(role, now)
  @roles.remove(role)
}

// ## Shifts

pub fn Schedule.shift_edits(self) -> Int { @shifts.watch_position() }

// Returns the shift that's on at that moment, or else the next to begin.
pub fn Schedule.next_shift(self, role: RoleName, moment: Moment) -> Shift? {
  claim if @is_orderly() and result is some(shift) {
    @shifts.row((role, shift.window.until)) == shift and moment < shift.window.until
  }

  claim every until: Moment {
    if @is_orderly() and moment < until and @shifts.row((role, until)) is not none {
      result is some(shift) and shift.window.until <= until
    }
  }

  keys = @shifts.all().under(role).after((role, moment)).limit(1).keys()
  @shifts.get(try keys.first())
}

pub fn Schedule.shift_at(self, role: RoleName, moment: Moment) -> Shift? {
  claim if @is_orderly() { (result is not none) == @is_staffed(role, moment) }
  claim every person: Person {
    if @is_orderly() { @is_on(person, role, moment) == (result?.person == person) }
  }

  shift = try @next_shift(role, moment)
  if shift.window.has(moment) { shift } else { none }
}

// Finds the shift that a request names by its role and any moment in it.
pub fn Schedule.find_shift(self, role: RoleName, moment: Moment, now: Moment) -> Shift {
  @check_role(role)
  shift = @shift_at(role, moment) else fail Refusal.no_such_shift
  if shift.window.is_over(now) { fail Refusal.past }
  shift
}

pub fn Schedule.shifts_to_come(self, role: RoleName, now: Moment) -> List<Shift> {
  @shifts.all().under(role).after((role, now)).values()
}

pub fn Schedule.add_shift(edit self, shift: Shift, now: Moment) {
  @check_role(shift.role)
  if shift.window.is_over(now) { fail Refusal.past }
  @forget_past_shifts(shift.role, now)
  if @next_shift(shift.role, shift.window.from) is some(next)
      and next.window.from < shift.window.until {
    fail Refusal.overlap
  }

  if @shifts.count_under(shift.role) >= max_shifts_per_role { fail Refusal.too_many }
  @shifts.insert(shift.key(), shift)
}

// Puts someone else on a shift, with no moment in which the role is empty.
pub fn Schedule.reassign(edit self, role: RoleName, moment: Moment, person: Person, now: Moment) {
  shift = @find_shift(role, moment, now)
  @shifts.put(shift.key(), Shift { ..shift, person, swapped_with: none })
}

pub fn Schedule.remove_shift(edit self, role: RoleName, moment: Moment, now: Moment) {
  @shifts.remove(@find_shift(role, moment, now).key())
}

fn Schedule.forget_past_shifts(edit self, role: RoleName, now: Moment) {
  for key in @shifts.all().under(role).through((role, now)).keys() { @shifts.remove(key) }
}

// ## Swaps

// Whether this very shift is on the schedule.
pub spec fn Schedule.has_shift(self, shift: Shift) -> Bool { @shifts.row(shift.key()) == shift }

// Checks that both shifts are still just as they were when the swap was offered.
pub fn Schedule.check_swap(self, first: Shift, second: Shift) {
  if @shifts.get(first.key()) != first or @shifts.get(second.key()) != second {
    fail Refusal.shift_changed
  }
}

// Whether each of the two shifts has gone to the person who had the other, and the rest are as
// before.
pub spec fn Schedule.is_swap_of(self, earlier: Schedule, first: Shift, second: Shift) -> Bool {
  every person: Person, role: RoleName, moment: Moment {
    @is_on(person, role, moment)
      == if role == first.role and first.window.has(moment) {
        person == second.person
      } else if role == second.role and second.window.has(moment) {
        person == first.person
      } else {
        earlier.is_on(person, role, moment)
      }
  }
}

pub fn Schedule.swap(edit self, first: Shift, second: Shift) {
  // **No holes.** Every role is staffed at just the same times as before.
  claim every role: RoleName, moment: Moment {
    @is_staffed(role, moment) == (old self).is_staffed(role, moment)
  }

  // Two shifts that are as they were agreed change hands, and nothing else changes.
  claim succeeds == ((old self).has_shift(first) and (old self).has_shift(second))
  claim if succeeds {
    @shifts.row(first.key())?.person == second.person
      and @shifts.row(second.key())?.person == first.person
  }

  claim every key: ShiftKey {
    (succeeds and (key == first.key() or key == second.key()))
      or @shifts.row(key) == (old @shifts).row(key)
  }

  claim if (old self).is_orderly() { @is_orderly() }
  claim if succeeds and (old self).is_orderly() { @is_swap_of(old self, first, second) }

  @check_swap(first, second)
  @shifts.put(first.key(), Shift { ..first, person: second.person, swapped_with: first.person })
  @shifts.put(second.key(), Shift { ..second, person: first.person, swapped_with: second.person })
}
