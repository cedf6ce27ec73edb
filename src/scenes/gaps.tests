// The coordinator's report of roles that will have nobody reachable.
import server/scenarios { close }
import ./hospital { plan, refusal_code, reload, send, staff_file, with_server }

with scenarios

test "a coordinator is told which roles will have nobody reachable, and why" {
  with_server(() => {
    (dusk, midnight, dawn) =
      ("2999-01-08T20:00:00Z", "2999-01-09T00:00:00Z", "2999-01-09T08:00:00Z")
    plan(["ROLE reg", "ROLE ward7 reg"])
    plan(["SHIFT ward7 ann {dusk} {dawn}", "SHIFT reg bo {dusk} {midnight}"])
    expect refusal_code("ann", "GAPS") == "not-allowed"
    expect send("cora", "GAPS {dusk} {dawn}") == "OK 1\nreg {midnight} {dawn} unstaffed"

    close("ann")
    reload(staff_file(without: ["bo"]))
    expect send("cora", "GAPS {dusk} {dawn}")
      == "OK 2\nreg {dusk} {dawn} unstaffed\nward7 {dusk} {dawn} offline ann"
  })
}

test "a lost phone doesn't count as reachable once its token has been replaced" {
  with_server(() => {
    (dusk, dawn) = ("2999-01-08T20:00:00Z", "2999-01-09T08:00:00Z")
    plan(["ROLE ward7", "SHIFT ward7 ann {dusk} {dawn}"])
    reload(staff_file(new_tokens: ["ann"]))
    expect send("cora", "GAPS {dusk} {dawn}") == "OK 1\nward7 {dusk} {dawn} offline ann"
  })
}

test "with no times, the report looks a day ahead" {
  with_server(() => {
    plan(["ROLE icu", "ROLE ward7", "SHIFT icu ann now +24h1m", "SHIFT ward7 bo now +23h59m"])
    expect send("cora", "GAPS").starts_with("OK 1\nward7 ")
  })
}
