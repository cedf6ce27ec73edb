// Sends `STAND-IN-LEFT`, once for each cover that loses its stand-in. That happens at a reload, or
// when cover is saved whose stand-in left while it was on its way to the disk. The person covered
// is also reminded whenever they dial in.
import shared_state
import tasks
import ./covers { Cover }
import ./exchange { Live }
import ./names { Person }
import ./notices { News }
import ./rota { database }
import ./staff
import ./window

pub shared port Reported = Reports { update }

// The covers that had lost their stand-ins when each person's were last checked.
pub type Reports { lost: Map<Person, List<Cover>> = Map() }

pub fn Reports.new() -> Reports { Reports {} }

// Returns the ones that are news. The rest are forgotten, in case a stand-in leaves a second time.
fn Reports.update(edit self, away: Person, lost: [Cover]) -> List<Cover> {
  known = @lost.swap_remove(away) else []
  if not lost.is_empty() { @lost[away] = copy lost }

  // A cover that has been extended is still the same one.
  lost.filter(
    cover => not known.any(it => it.by == cover.by and it.window.from == cover.window.from)
  )
}

pub fn check_everyone() {
  for away in database.state().covers.people() {
    check(away)

    // The connections get a turn, or one reload could put every coordinator 64 KB behind.
    if tasks.sleep(0s) is not :woke { return }
  }
}

pub fn check(away: Person) {
  news = Reported.update(away, lost_covers(away))
  if news.is_empty() { return }

  listeners = staff.current().coordinators().union(Set.of([away]))
  shared_state.change(Live, (live, tx) => {
    for cover in news {
      warning = News.stand_in_left(away, cover.describe())
      for person in listeners { live.tell_unless_behind(edit tx, person, warning) }
    }
  })
}

// For someone who has just dialed in. Their old connection may have left them far behind.
pub fn remind(away: Person) {
  lost = lost_covers(away)
  shared_state.change(Live, (live, tx) => {
    for cover in lost {
      live.tell_even_if_behind(edit tx, away, :stand_in_left(away, cover.describe()))
    }
  })
}

fn lost_covers(away: Person) -> List<Cover> {
  (on_staff, now) = (staff.current(), window.current_time())
  database.state().covers.to_come(away, now).filter(cover => not on_staff.has(cover.by))
}
