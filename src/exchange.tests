// Plays random days on the exchange, and checks what the people would see on their phones.
import ./helpers { add_shifts, hour, hours, ring_of_backups, staff_of }

type Member = ann | bo | cy | dee
type Post = ward | icu | registrar

type Step =
  | dial_in(Member)
  | drop(Member)
  | call(Member, Post)
  | answer(Member)
  | decline(Member)
  | say(Member)
  | hang_up(Member)
  | next_hour

// The three roles change hands every hour. At times one person has two.
fn rotating_rota() -> Rota {
  roles = Post.all.map(post => RoleName(post.name))
  var rota = ring_of_backups(roles)
  for at in 0..24 {
    holders = List.filled_by(3, i => some(Person(Member.all[(at + i * (at + 1)) % 4].name)))
    add_shifts(edit rota, roles, holders, hours(at, at + 1))
  }

  rota
}

// What one person's phone shows.
type Display = idle | calling(CallId) | rung(CallId) | talking(CallId)

type Day {
  live: Exchange = Exchange { ring_time: 20s, wait_time: 10m },
  rota: Frozen<Rota> = Frozen.of(rotating_rota()),
  staff: Staff,
  hours_passed: Int = 0,
  sessions: Map<Person, Session> = Map(),
  displays: Map<Person, Display> = Map(),
  rings: Set<(CallId, Person)> = Set(),
  warnings_due: Map<Person, Text> = Map(),  // the REDIALED that each person should see next
}

fn Day.new() -> Day {
  Day { staff: staff_of(Member.all.map(member => member.name)) }
}

fn Day.present(self) -> Present {
  steady = MonotonicTime.distant_past() + 1h * @hours_passed
  now = hour(@hours_passed)
  Present { rota: @rota, edition: @rota.edition(now), staff: @staff, now, steady }
}

fn Day.act(edit self, member: Member, action: Action) -> Text {
  var tx = Tx.for_test()
  @live.act(edit tx, @sessions[member.name], action, @present())
}

// Each person does only what their display allows, so nothing should be refused.
fn Day.play(edit self, step: Step) {
  var tx = Tx.for_test()
  match step {
    :dial_in(member) => {
      for other, display in @displays {
        if other != member.name
            and display is :talking(id)
            and @displays.get(member.name) == display {
          @warnings_due[other] = "* REDIALED {id} {member.name}"
        }
      }

      @sessions[member.name] = @live.join(edit tx, member.name)
      _ = @displays.get_or_insert(member.name, :idle)
    }
    :drop(member) => if @sessions.swap_remove(member.name) is some(session) {
      @live.leave(edit tx, session, @present())
      @displays.swap_remove(member.name)
    }
    :call(member, post) => if @displays.get(member.name) is some(:idle) {
      reply = @act(member, :call(post.name))
      @displays[member.name] = :calling(call_id(reply.trim_prefix("OK ")))
    }
    :answer(member) => if @displays.get(member.name) is some(:rung(id)) {
      _ = @act(member, :answer(id))
      @displays[member.name] = :talking(id)
    }
    :decline(member) => if @displays.get(member.name) is some(:rung(id)) {
      _ = @act(member, :decline(id))
      @displays[member.name] = :idle
    }
    :say(member) => if @displays.get(member.name) is some(:talking(_)) {
      _ = @act(member, :say(none, "hi"))
    }
    :hang_up(member) => if @displays.get(member.name) is some(:talking(_) | :calling(_)) {
      _ = @act(member, :hang_up(none))
      @displays[member.name] = :idle
    }
    :next_hour => {
      @hours_passed += 1
      for (id, _) in @live.ring_deadlines() { @live.time_out(edit tx, id, @present()) }
    }
  }

  for person, session in copy @sessions {
    notices = @live.take_outbox(session) else panic("the session is current")
    for notice in notices.lines() { @show(person, notice) }
  }

  expect @warnings_due.is_empty()
}

fn call_id(word: Str) -> CallId { CallId(word.to_int() else panic("{word} isn't a number")) }

fn Day.show(edit self, person: Person, notice: Str) {
  ["*", kind, number, ..] = notice.words().list() else panic("that isn't a notice")
  id = call_id(number)
  @displays[person] = match (kind, @displays[person]) {
    ("RING", :idle) => {
      expect @rings.add((id, person))  // One call never rings the same person twice.
      :rung(id)
    }
    ("RINGING", :calling(mine)) if mine == id => :calling(id)
    ("CONNECTED", :calling(mine)) | ("SAID", :talking(mine)) if mine == id => :talking(id)
    ("UNANSWERED", :calling(mine)) | ("ENDED", :rung(mine) | :talking(mine)) if mine == id => :idle
    ("RESUMED", display) if display is not :idle => display
    ("REDIALED", display) if @warnings_due.get(person) == notice => {
      @warnings_due.swap_remove(person)
      display
    }
    else => panic("{person} wasn't expecting {notice}")
  }
}

fn Day.showing(self, display: Display) -> Int { @displays.count((_, shown) => shown == display) }

fn Day.conversations(self) -> Int { @displays.count((_, shown) => shown is :talking(_)) }

test "every call has two ends, rings nobody twice and comes to an end" (steps: List<Step>) {
  var day = Day.new()
  for member in Member.all { day.play(:dial_in(member)) }
  for step in steps {
    conversations = day.conversations()
    day.play(step)
    if step is not :drop(_) | :hang_up(_) { expect day.conversations() >= conversations }
    for _, display in day.displays {
      match display {
        :idle => {}
        :calling(id) | :rung(id) =>
          expect day.showing(:calling(id)) == 1 and day.showing(:rung(id)) == 1
        :talking(_) => expect day.showing(display) == 2
      }
    }
  }

  for _ in Member.all { day.play(:next_hour) }
  expect day.displays.all((_, display) => display is :idle | :talking(_))
  for member in Member.all { day.play(:hang_up(member)) }
  expect day.live.calls.is_empty() and day.live.engaged.is_empty()
}

test "however far behind someone is, one REDIALED waits for them, and quoting it is no substitute" {
  var day = Day.new(), tx = Tx.for_test()
  for member in Member.all { day.play(:dial_in(member)) }
  for step in [Step.call(:dee, :ward), Step.answer(:ann)] { day.play(step) }
  (mover, other) = each((Member.ann, Member.dee), (Member.dee, Member.ann))
  warning = "* REDIALED 1 {mover.name}"

  // Once that has been sent, it no longer stands for later ones.
  for _ in 0..2 {
    match each("nothing", "a quote", "64 KB") {
      "nothing" => {}
      "a quote" => _ = day.act(mover, :say(none, warning))
      else => while not day.live.phones.is_backed_up(other.name) {
        _ = day.act(mover, :say(none, "x".repeat(2_000)))
      }
    }

    for _ in 0..each(1, 100) {
      day.sessions[mover.name] = day.live.join(edit tx, mover.name)
    }

    waiting = day.live.take_outbox(day.sessions[other.name]) else panic("the session is current")
    expect waiting.lines().filter(line => not line.starts_with("* SAID ")) == [warning]
  }
}
