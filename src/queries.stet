// Answers questions about the rota.
import ./protocol { Query }
import ./refusal { Refusal }
import ./rota { Rota }

pub fn answer(rota: Rota, query: Query, now: Moment) -> Text {
  match query {
    :help => listing(protocol.usage)
    :roles => listing(rota.schedule.roles.all().map(row => {
      if row.value().backup is some(backup) { "{row.key()} {backup}" } else { "{row.key()}" }
    }))
    :who(role, moment) => {
      rota.schedule.check_role(role)
      if moment < now { fail Refusal.past }  // The rota keeps no history.
      holder = rota.holder(role, moment) else fail Refusal.no_such_shift
      "OK {holder.explain()}"
    }
    :shifts(role) => {
      rota.schedule.check_role(role)
      listing(
        rota.schedule.shifts_to_come(role, now)
          .map(shift => "{shift.person} {shift.window.format()}")
      )
    }
  }
}

// A reply of several lines begins with their count.
fn listing(lines: [Text]) -> Text {
  var reply = "OK {lines.size}"
  for line in lines { reply.add("\n{line}") }

  reply
}
