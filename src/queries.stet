// Answers questions about the rota.
import ./commands { Context }
import ./protocol { Query }
import ./refusal { Refusal }
import ./rota { Rota }

pub fn answer(rota: Rota, query: Query, context: Context) -> Text {
  // **No false comfort.** `WHO` never names a holder who has left the staff without saying so.
  claim if succeeds
      and query is :who(role, moment)
      and rota.holder(role, moment) is some(holder)
      and not context.staff.has(holder.person) {
    result.ends_with(", but {holder.person} has left the staff")
  }

  (me, now) = (context.me, context.now)
  match query {
    :help => listing(protocol.usage)
    :roles => listing(rota.schedule.roles.all().map(row => {
      if row.value().backup is some(backup) { "{row.key()} {backup}" } else { "{row.key()}" }
    }))
    :who(role, moment) => {
      rota.schedule.check_role(role)
      if moment < now { fail Refusal.past }  // The rota keeps no history.
      holder = rota.holder(role, moment) else fail Refusal.no_such_shift
      reply = "OK {holder.explain()}"
      if context.staff.has(holder.person) { return reply }
      reply + ", but {holder.person} has left the staff"
    }
    :offers =>
      listing(rota.offers.involving(me, now).map(((id, offer)) => "{id} {offer.describe()}"))
    :covers(away) => listing(rota.covers.to_come(away, now).map(cover => {
      mark = if context.staff.has(cover.by) { "" } else { " left" }
      "{cover.describe()}{mark}"
    }))
    :shifts(role) => {
      rota.schedule.check_role(role)
      listing(
        rota.schedule.shifts_to_come(role, now)
          .map(shift => "{shift.person} {shift.window.format()}")
      )
    }
  }
}

// A reply of several lines begins with their count.
pub fn listing(lines: [Text]) -> Text {
  var reply = "OK {lines.size}"
  for line in lines { reply.add("\n{line}") }

  reply
}
