// What's said of the shifts and cover of people who have left the staff.
import server/scenarios { close, set_disk_fault, start }
import ./hospital {
  agree_cover, april, connect, dial, flood_from, hear, hear_everyone, let_saves_finish,
  move_clock_to, offer, plan, plan_ladder, plan_ward7, redial, reload, send, staff_file, token_of,
  transmit, with_server,
}

with scenarios

// Returns the times of the cover, which is by Bo for Ann, who has the ward.
fn plan_cover_by_bo() -> Text {
  plan_ward7()
  agree_cover("ann", "bo", "now +4h")
  send("ann", "COVERS ann").trim_prefix("OK 1\nbo ")
}

test "when a stand-in leaves, the person covered and the coordinator are told once" {
  with_server(() => {
    times = plan_cover_by_bo()
    reload(staff_file(without: ["bo"]))
    warning = "* STAND-IN-LEFT ann bo {times}"
    expect hear_everyone() == ["cora {warning}", "ann {warning}", "bo * BYE revoked"]
    reload(staff_file(without: ["bo"]))
    expect hear_everyone() == []
  })
}

test "cover by someone who has left stays in force, and is shown as that until they're back" {
  with_server(() => {
    times = plan_cover_by_bo()
    holder = "OK bo is covering for ann, who is on the schedule"
    reload(staff_file(without: ["bo"]))
    expect send("ann", "COVERS ann") == "OK 1\nbo {times} left"
    expect send("nina", "WHO ward7") == "{holder}, but bo has left the staff"
    expect send("nina", "CALL ward7") == "OK 1"
    expect hear("cy") == "* RING 1 nina ward7: bo has left the staff; reg: cy is on the schedule"
    expect hear("ann") == ""
    expect send("nina", "HANGUP") == "OK"

    reload(staff_file())
    expect send("ann", "COVERS ann") == "OK 1\nbo {times}"
    expect send("nina", "WHO ward7") == holder
    expect send("nina", "CALL ward7") == "OK 2"
    expect hear("cy")
      .ends_with("* RING 2 nina ward7: bo isn't dialed in; reg: cy is on the schedule")
  })
}

test "someone on the schedule who has left is shown as that, even after a restart" {
  with_server(() => {
    plan(["ROLE reg", "SHIFT reg cy now +8h"])
    reload(staff_file(without: ["cy"]))
    expect hear_everyone() == ["cy * BYE revoked"]
    for _ in 0..2 {
      expect send("nina", "WHO reg") == "OK cy is on the schedule, but cy has left the staff"
      expect dial("nina", "CALL reg") == "OK 1\n* UNANSWERED 1 reg: cy has left the staff"
      start([])
      redial("nina")
    }
  })
}

test "a stand-in who leaves is reported even if they have cover, which still takes the calls" {
  with_server(() => {
    times = plan_cover_by_bo()
    agree_cover("bo", "di", "now +4h")
    _ = hear("bo")
    reload(staff_file(without: ["bo"]))
    warning = "* STAND-IN-LEFT ann bo {times}"
    expect hear_everyone() == ["cora {warning}", "ann {warning}", "bo * BYE revoked"]
    expect send("nina", "WHO ward7")
      == "OK di is covering for bo, who is covering for ann, who is on the schedule"
    expect dial("nina", "CALL ward7") == "OK 1\n* RINGING 1 di ward7"
  })
}

test "a stand-in who leaves while their acceptance is being saved is reported once" {
  with_server(() => {
    times = "2999-01-08T08:00:00Z 2999-01-08T12:00:00Z"
    id = offer("ann", "COVER bo {times}")
    set_disk_fault(:slow(2s))
    _ = transmit("bo", "ACCEPT {id}\n", each(100ms, 1_999ms, 2s, 2_001ms, 5s))
    simulate(only: [], () => reload(staff_file(without: ["bo"])))
    let_saves_finish()

    warning = "* STAND-IN-LEFT ann bo {times}"
    heard = hear("ann").lines().map(line => copy line)
    expect heard.sorted() == ["* ACCEPTED {id} ann bo cover {times}", warning]
    expect hear("cora") == warning
    reload(staff_file(without: ["bo"]))
    expect hear("ann") == "" and hear("cora") == ""
  })
}

test "someone with 64 KB of notices waiting misses STAND-IN-LEFT, as with other news of cover" {
  with_server(() => {
    times = plan_cover_by_bo()
    expect send("cora", "CALL reg") == "OK 1" and send("cy", "ANSWER 1") == "OK"
    flood_from("cy")

    reload(staff_file(without: ["bo"]))
    expect hear("ann") == "* STAND-IN-LEFT ann bo {times}"
    expect not hear("cora").contains("STAND-IN-LEFT")
  })
}

test "someone who wasn't dialed in gets STAND-IN-LEFT when they do, and can look it up" {
  with_server(() => {
    times = plan_cover_by_bo()
    if each(true, false) { close("ann") } else { reload(staff_file(without: ["ann"])) }
    reload(staff_file(without: ["bo"]))
    warning = "* STAND-IN-LEFT ann bo {times}"
    expect hear("cora") == warning
    expect dial("ann 2", "HELLO {token_of("ann")}\nCOVERS ann")
      == "OK ann\n{warning}\nOK 1\nbo {times} left"
  })
}

test "only the person covered is reminded, each time they dial in, until the stand-in is back" {
  with_server(() => {
    times = plan_cover_by_bo()
    close("ann")
    reload(staff_file(without: ["bo"]))
    for n in 1..=2 {
      expect dial("ann {n}", "HELLO {token_of("ann")}") == "OK ann\n* STAND-IN-LEFT ann bo {times}"
      expect dial("cora {n}", "HELLO {token_of("cora")}") == "OK cora"
      start([])
    }

    reload(staff_file())
    expect dial("ann 3", "HELLO {token_of("ann")}") == "OK ann"
  })
}

test "reminders come after notices about calls and in order of time, even to someone who's behind" {
  with_server(() => {
    plan_ladder()
    days = [3, 2, 1].map(day => "{april(day)} {april(day + 1)}")
    for i, by in ["cy", "di", "cy"] { agree_cover("ann", by, days[i]) }
    reload(staff_file(without: ["cy"]))
    _ = hear("ann")
    connect("nina", "ward7", "ann", 1)
    if each(false, true) { flood_from("nina") }

    expect dial("ann 2", "HELLO {token_of("ann")}").lines().last_items(3) == [
      "* RESUMED 1 talking nina ward7: ann is on the schedule",
      "* STAND-IN-LEFT ann cy {days[2]}",
      "* STAND-IN-LEFT ann cy {days[0]}",
    ]
  })
}

// ## Against a model of who has left

type Doctor = ann | bo | cy
type Standing = gone | on_staff | coordinator
type Ahead = Int where 1 <= it <= 2  // days
type Event = cover(Doctor, Doctor, Ahead) | reload([Standing; 3]) | next_day | restart
type Events = List<Event> where it.size <= 10

// Day 0 is in March, and each of the others is that day of April.
data DayOff { away: Doctor, by: Doctor, day: Int }

fn DayOff.times(self) -> Text { "{april(@day)} {april(@day + 1)}" }

type Hospital {
  standings: [Standing; 3] = [:on_staff, :on_staff, :on_staff],
  days_off: List<DayOff> = [],  // those that aren't over
  today: Int = 0,
}

fn Hospital.has(self, doctor: Doctor) -> Bool { @standings[Int(doctor)] is not :gone }

fn Hospital.listeners(self) -> List<Text> {
  ["cora", "nina"] + Doctor.all.filter(doctor => @has(doctor)).map(doctor => "{doctor.name}")
}

fn Hospital.is_coordinator(self, person: Str) -> Bool {
  person == "cora"
    or (Doctor.from_name(person) is some(doctor) and @standings[Int(doctor)] is :coordinator)
}

fn Hospital.redial(self, person: Str) {
  lost = @days_off.filter(it => it.away.name == person and not @has(it.by)).sorted_by(it => it.day)
  reminders = lost.map(it => "\n* STAND-IN-LEFT {person} {it.by.name} {it.times()}")
  close(person)
  expect dial(person, "HELLO {token_of(person)}") == "OK {person}{reminders.join("")}"
}

// Returns the days off that have just lost their stand-in.
fn Hospital.play(edit self, event: Event) -> List<DayOff> {
  before = copy self
  match event {
    :cover(away, by, ahead) => if @has(away) and @has(by) {
      day_off = DayOff { away, by, day: @today + ahead }
      if send(away.name, "COVER {by.name} {day_off.times()}").strip_prefix("OK ") is some(id) {
        expect send(by.name, "ACCEPT {id}") == "OK"
        expect hear(away.name).starts_with("* ACCEPTED {id} ")
        @days_off.push(day_off)
      }
    }
    :reload(standings) => {
      @standings = standings
      gone = Doctor.all.filter(doctor => not @has(doctor)).map(doctor => Text(doctor.name))
      coordinators = @listeners().filter(person => @is_coordinator(person))
      reload(staff_file(without: gone, coordinators: coordinators))
      for doctor in Doctor.all {
        if @has(doctor) and not before.has(doctor) { @redial(doctor.name) }
      }
    }
    :next_day => {
      @today += 1
      move_clock_to(april(@today))
      today = @today
      @days_off.retain(day_off => day_off.day >= today)
    }
    :restart => {
      start([])
      for person in @listeners() { @redial(person) }
    }
  }

  @days_off.filter(day_off => before.has(day_off.by) and not @has(day_off.by))
}

// Someone who has just been put back wasn't yet dialed in when the notices were sent.
fn Hospital.check_notices(self, lost: [DayOff], dialed_in: [Text]) {
  for person in @listeners() {
    theirs = lost.filter(
      it => dialed_in.has(person) and (it.away.name == person or @is_coordinator(person))
    )
    expect hear(person).lines().map(line => copy line).sorted()
      == theirs.map(it => "* STAND-IN-LEFT {it.away.name} {it.by.name} {it.times()}").sorted()
  }
}

// Each doctor has the shift of a role with their own name.
fn Hospital.check_answers(self, doctor: Doctor) {
  days_off = @days_off.filter(it => it.away == doctor).sorted_by(it => it.day)
  expect send("nina", "COVERS {doctor.name}").lines()[1..].map(line => copy line)
    == days_off.map(it => "{it.by.name} {it.times()}{if @has(it.by) { "" } else { " left" }}")

  day = @today + 1
  var holder = doctor, why = "on the schedule"
  while @days_off.first_where(it => it.away == holder and it.day == day) is some(day_off) {
    why = "covering for {holder.name}, who is {why}"
    holder = day_off.by
  }

  warning = if @has(holder) { "" } else { ", but {holder.name} has left the staff" }
  expect send("nina", "WHO {doctor.name} {april(day)}") == "OK {holder.name} is {why}{warning}"
}

test "whoever comes and goes, the notices and answers say just who has left" (events: Events) {
  with_server(() => {
    for doctor in Doctor.all {
      plan(["ROLE {doctor.name}", "SHIFT {doctor.name} {doctor.name} now {april(30)}"])
    }

    var hospital = Hospital {}
    for event in [Event.cover(:ann, :bo, 1), Event.cover(:bo, :cy, 2)] + events {
      dialed_in = hospital.listeners()
      lost = hospital.play(event)
      hospital.check_notices(lost, dialed_in)
      for doctor in Doctor.all { hospital.check_answers(doctor) }
    }
  })
}
