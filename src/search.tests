import ./covers { Cover }
import ./helpers { add_shifts, hour, hours, ring_of_backups }
import ./rota { Rota }

const roles: List<RoleName> = ["ward", "registrar", "consultant"]

fn rota_with(holders: [Person?]) -> Rota {
  var rota = ring_of_backups(roles)
  add_shifts(edit rota, roles, holders, hours(0, 8))
  rota
}

fn Search.advance_at(
  edit self,
  rota: Rota,
  now: Moment,
  obstacle: pure fn(Person) -> Miss?,
) -> Route {
  var holders = Holders(Frozen.of(copy rota), now)
  @advance(edit holders, obstacle)
}

fn from_nina(rota: Rota) -> Search { Search("nina", rota.schedule.ladder("ward")) }

test "a route says why each role was passed" {
  rota = rota_with([none, "ann", "bo"])
  var search = from_nina(rota)
  expect search
      .advance_at(rota, hour(1), person => if person == "ann" { :busy } else { none })
      .explain()
    == "ward: nobody is on shift; registrar: ann is busy; consultant: bo is on the schedule"

  // Ann is free by now, and hasn't been rung.
  search.record_miss("bo", :declined)
  expect search.advance_at(rota, hour(1), _ => none).target?.holder.person == "ann"
  expect search.advance_at(rota, hour(1), _ => none).explain()
    == "ward: nobody is on shift; registrar: ann didn't answer; consultant: bo declined"
}

test "after a shift change, a search tries the role's new holder before it climbs" {
  var rota = rota_with(["ann", "bo", none])
  add_shifts(edit rota, ["ward"], ["cy"], hours(8, 16))
  var search = from_nina(rota)
  expect search.advance_at(rota, hour(8) - 1s, _ => none).target?.holder.person == "ann"
  expect search.advance_at(rota, hour(8), _ => none).target?.holder.person == "cy"
}

test "whoever holds the roles, each of them but the caller is rung once, in order" {
  choices: List<Person?> = [none, "nina", "ann", "bo", "cy"]
  holders = [each(choices), each(choices), each(choices)]
  var rota = rota_with(holders)
  rota.covers.add("cy", Cover { by: "ann", window: hours(0, 8) })

  var expected = List<Person>()
  for holder in holders {
    scheduled = holder else continue
    if scheduled != "nina" {
      expected.push_unique(if scheduled == "cy" { "ann" } else { scheduled })
    }
  }

  var search = from_nina(rota), rung = List<Person>()
  for _ in 0..5 {
    if search.advance_at(rota, hour(1), _ => none).target is some(target) {
      rung.push(target.holder.person)
    }
  }

  expect rung == expected
}
