import ./covers { Cover }
import ./helpers { hour, hours }
import ./holders { Holders }
import ./schedule { Shift }
import ./search { Search }

type Doctor = ann | bo | cy | dee
type Post = ward | icu | registrar
type Hour = Int where 0 <= it < 8

type Step = shift(Post, Doctor, Hour, Hour) | cover(Doctor, Doctor, Hour, Hour) | backup(Post, Post)

fn span(a: Hour, b: Hour) -> Window { hours(min(a, b), max(a, b) + 1) }

// Steps that the rota refuses are left out.
fn rota_after(steps: [Step]) -> Rota {
  var rota = Rota.new()
  for post in Post.all { rota.schedule.set_role(post.name, none) }
  for step in steps {
    {
      match step {
        :shift(post, doctor, a, b) => {
          rota.schedule.add_shift(
            Shift { role: post.name, window: span(a, b), person: doctor.name },
            hour(0),
          )
        }
        :cover(away, by, a, b) =>
          rota.covers.add(away.name, Cover { by: by.name, window: span(a, b) })
        :backup(post, backup) => rota.schedule.set_role(post.name, backup.name)
      }
    } catch _ {}
  }

  rota
}

fn presence_of(person: Person) -> Presence {
  match person[..] {
    "ann" => :dialed_in
    "dee" => :not_on_staff
    else => :offline
  }
}

// Returns everyone on the staff whom a call would ring in turn, if they were all dialed in.
fn would_ring(rota: Rota, role: RoleName, moment: Moment) -> List<Person> {
  var search = Search("nina", rota.schedule.ladder(role)), rung = List<Person>()
  var holders = Holders(Frozen.of(copy rota), moment)
  while search.advance(edit holders, _ => none).target is some(target) {
    rung.push(target.holder.person)
  }

  rung.filter(person => person != "dee")
}

test "there's a gap at just those hours when a call would reach nobody" (
  steps: List<Step>,
  a: Hour,
  b: Hour,
) {
  rota = rota_after(steps)
  gaps = find(rota, span(a, b), presence_of)
  for post in Post.all {
    for at in -1..10 {
      found = gaps.filter(gap => gap.role == post.name and gap.window.has(hour(at)))
      people = would_ring(rota, post.name, hour(at))
      if span(a, b).has(hour(at)) and not people.has("ann") {
        expect found.map(gap => gap.offline) == [people]
      } else {
        expect found.is_empty()
      }
    }
  }
}

test "shifts in a row with the same cause make one gap" {
  rota = rota_after([:shift(:ward, :bo, 0, 1), :shift(:ward, :cy, 2, 3), :cover(:cy, :bo, 2, 2)])
  found = find(rota, hours(0, 6), presence_of).filter(gap => gap.role == "ward")
  expect found.map(gap => (gap.window, gap.offline.join(" ")))
    == [(hours(0, 3), "bo"), (hours(3, 4), "cy"), (hours(4, 6), "")]
}

test "one role's gap isn't joined to the next role's" {
  rota = rota_after([
    :shift(:icu, :ann, 1, 1),
    :shift(:registrar, :ann, 0, 0),
    :shift(:ward, :ann, 1, 1),
  ])
  expect find(rota, hours(0, 2), presence_of).map(gap => gap.role) == ["icu", "registrar", "ward"]
}

test "a report that's too long is refused, and not cut short" {
  expect find(rota_after([]), hours(0, 1), presence_of, 3).size == 3
  expect find(rota_after([]), hours(0, 1), presence_of, 2) fails :long_report
  expect Refusal.long_report.reply()
    == "ERR too-long the report is too long, so ask about a shorter time"
}

test "a short report isn't refused because of the number of shifts in it" {
  rota = rota_after([:shift(:ward, :bo, 0, 0), :shift(:ward, :bo, 1, 1), :shift(:ward, :bo, 2, 2)])

  // There's a line for each of the three roles, and one name.
  expect find(rota, hours(0, 3), presence_of, 4).size == 3
}

test "a report is refused just when it has more lines and names than the limit" (
  steps: List<Step>,
  a: Hour,
  b: Hour,
) {
  rota = rota_after(steps)
  whole = find(rota, span(a, b), presence_of)
  size = whole.size + whole.sum(gap => gap.offline.size)
  expect find(rota, span(a, b), presence_of, size) == whole
  if size > 0 {
    expect find(rota, span(a, b), presence_of, size - 1) fails :long_report
  }
}
