// Plays random nights on the exchange and on a plain model of the rules, and compares every reply,
// notice and queue.
import random
import ../helpers { add_shifts, hour, hours, ring_of_backups, staff_of }

const people: List<Person> = ["ann", "bo", "cy", "di", "ed", "flo", "gus"]
const posts: List<RoleName> = ["ward", "icu", "reg"]  // a ring of backups
const ring_minutes = 2
const wait_minutes = 5

type State = waiting | ringing(until: Int) | talking

data Placed {
  caller: Person,
  post: Int,
  at: Int,
  is_routine: Bool,
  rung: Map<Person, Text> = Map(),
  state: State? = none,   // none once it has ended
  other: Person? = none,  // who it waits for, rings or talks to
  other_post: Int = 0,
  why: Text = "",
}

fn Placed.engages(self, person: Person) -> Bool {
  @state is some(:ringing(_) | :talking) and (@caller == person or @other == person)
}

type Model {
  minute: Int = 0,
  holders: List<Person?> = [none, none, none],
  heard: Map<Person, Text> = Map(),  // for each person who's dialed in
  calls: Map<Int, Placed> = Map(),
}

fn Model.tell(edit self, person: Person?, notice: Str) {
  @heard[person else panic("there's nobody to tell")].add("* {notice}\n")
}

fn Model.find(self, matches: fn(Placed) -> Bool) -> List<Int> {
  @calls.keys().filter(id => matches(@calls[id]))
}

fn Model.call_of(self, person: Person) -> Int? { @find(call => call.engages(person)).first() }

fn Model.waiting_call_of(self, person: Person) -> Int? {
  @find(call => call.state == :waiting and call.caller == person).first()
}

fn Model.route(edit self, id: Int) {
  var call = copy @calls[id], reasons = List<Text>()
  @calls[id].state = none
  for step in 0..posts.size {
    post = (call.post + step) % posts.size
    role = posts[post]
    holder = copy @holders[post] else {
      reasons.push("{role}: nobody is on shift")
      continue
    }

    if holder == call.caller {
      reasons.push("{role}: {holder} is the caller")
    } else if call.rung.get(holder) is some(outcome) {
      reasons.push("{role}: {holder} {outcome}")
    } else if not @heard.has(holder) {
      reasons.push("{role}: {holder} isn't dialed in")
    } else if @call_of(holder) is none {
      reasons.push("{role}: {holder} is on the schedule")
      why = reasons.join("; ")
      @tell(call.caller, "RINGING {id} {holder} {role}")
      @tell(holder, "RING {id} {call.caller} {why}")
      @calls[id] = Placed { ..call, state: :ringing(@minute + ring_minutes), other: holder, why }
      return
    } else if call.is_routine and @minute < call.at + wait_minutes {
      if call.state != :waiting or call.other != holder or call.other_post != post {
        @tell(call.caller, "WAITING {id} {holder} {role}")
        @tell(holder, "QUEUED {id} {call.caller} {role}")
      }

      @calls[id] = Placed { ..call, state: :waiting, other: holder, other_post: post }
      return
    } else {
      reasons.push("{role}: {holder} is busy")
    }
  }

  @tell(call.caller, "UNANSWERED {id} {reasons.join("; ")}")
}

// Every waiting call starts again, whether or not anything has changed.
fn Model.move_line(edit self) {
  for id in @find(call => call.state == :waiting) {
    if @call_of(@calls[id].caller) is none { @route(id) }
  }
}

fn Model.end_ring(edit self, id: Int, outcome: Str) {
  callee = copy @calls[id].other else panic("it's ringing nobody")
  @calls[id].rung[callee] = outcome
  @route(id)
}

fn Model.end(edit self, id: Int, by: Person, reason: Str) {
  call = copy @calls[id]
  @tell(if by == call.caller { call.other } else { call.caller }, "ENDED {id} {reason}")
  @calls[id].state = none
}

fn Model.is_ringing(self, id: Int, person: Person) -> Bool {
  @calls.get(id) is some(call) and call.state is some(:ringing(_)) and call.other == person
}

fn Model.act(edit self, me: Person, action: Action) -> Text {
  match action {
    :call(role) | :wait(role) => {
      is_routine = action is :wait(_)
      if @call_of(me) is not none or (is_routine and @waiting_call_of(me) is not none) {
        fail Refusal.busy
      }

      id = @calls.size + 1
      post = posts.find(role) else panic("there's no such role")
      @calls[id] = Placed { caller: me, post, at: @minute, is_routine }
      @route(id)
      return "OK {id}"
    }
    :cancel(id) => {
      if @waiting_call_of(me) != Int(id) { fail Refusal.not_waiting }
      @calls[Int(id)].state = none
    }
    :answer(id) | :decline(id) if not @is_ringing(Int(id), me) => fail Refusal.not_ringing
    :answer(id) => {
      call = copy @calls[Int(id)]
      @calls[Int(id)].state = :talking
      @tell(call.caller, "CONNECTED {id} {me} {call.why}")
    }
    :decline(id) => @end_ring(Int(id), "declined")
    :hang_up(named) => {
      id = @call_of(me) else fail Refusal.no_call
      if named is some(number) and Int(number) != id { fail Refusal.other_call }
      if @is_ringing(id, me) { fail Refusal.no_call }
      @end(id, me, "hung-up")
    }
    :say(named, words) => {
      id = @call_of(me) else fail Refusal.no_call
      if named is some(number) and Int(number) != id { fail Refusal.other_call }
      call = copy @calls[id]
      if call.state != :talking { fail Refusal.no_call }
      @tell(if me == call.caller { call.other } else { call.caller }, "SAID {id} {me} {words}")
    }
  }

  "OK"
}

// They all go before any call moves on.
fn Model.leave(edit self, leavers: [Person]) {
  for me in leavers {
    if @waiting_call_of(me) is some(id) { @calls[id].state = none }
    if @call_of(me) is some(id) and not @is_ringing(id, me) { @end(id, me, "dropped") }
  }

  for me in leavers { @heard.swap_remove(me) }
  for id in @calls.keys() {
    if leavers.any(me => @is_ringing(id, me)) { @end_ring(id, "lost the connection") }
  }
}

fn Model.pass_a_minute(edit self) {
  @minute += 1
  for id in @find(call => call.state == :ringing(@minute)) {
    @tell(@calls[id].other, "ENDED {id} no-answer")
    @end_ring(id, "didn't answer")
  }
}

type Night {
  model: Model = Model {},
  live: Exchange = Exchange { ring_time: 1m * ring_minutes, wait_time: 1m * wait_minutes },
  rota: Frozen<Rota> = Frozen.of(Rota.new()),
  edits: Int = 0,
  staff: Staff,
  sessions: Map<Person, Session> = Map(),
}

// The first three people hold the three posts, and nobody is dialed in yet.
fn Night.new() -> Night {
  var night = Night { staff: staff_of(people.map(person => person[..])) }
  for post in 0..posts.size { night.assign(post, people[post]) }
  night
}

fn Night.present(self) -> Present {
  passed = 1m * @model.minute
  Present {
    rota: @rota,
    edition: Edition { second: hour(0) + passed, shift_edits: @edits, cover_edits: 0 },
    staff: @staff,
    now: hour(0) + passed,
    steady: MonotonicTime.distant_past() + passed,
  }
}

fn Night.assign(edit self, post: Int, holder: Person?) {
  @model.holders[post] = holder
  var rota = ring_of_backups(posts)
  add_shifts(edit rota, posts, @model.holders, hours(0, 24))
  @rota = Frozen.of(rota)
  @edits += 1
}

fn Night.act(edit self, me: Person, action: Action) {
  var tx = Tx.for_test()
  reply = @live.act(edit tx, @sessions[me], action, @present()) catch e { e.reply() }
  expect reply == (@model.act(me, action) catch e { e.reply() })
}

fn Night.dial_in(edit self, me: Person) {
  var tx = Tx.for_test()
  @sessions[me] = @live.join(edit tx, me)
  @model.heard[me] = ""
}

fn Night.pass_a_minute(edit self) {
  var tx = Tx.for_test()
  @model.pass_a_minute()
  for (id, _) in @live.ring_deadlines() { @live.time_out(edit tx, id, @present()) }
}

// What may happen next, and how often it's drawn compared with the others.
table Move      | weight: Int {
  drop_out      | 1
  change_holder | 2
  pass_a_minute | 2
  cancel        | 1
  call          | 2
  decline       | 2
  hang_up       | 2
  answer        | 3
  cut_off       | 1
  wait          | 5
}

const deck: List<Move> = Move.all.flat_map(move => List.filled(move.weight, move))

// Returns whether the server would then move the line.
fn Night.play(edit self, edit rng: random.Rng) -> Bool {
  var tx = Tx.for_test()
  (me, post) = (people[rng.below(people.size)], rng.below(posts.size))
  if not @sessions.has(me) {
    @dial_in(me)
    return true
  }

  // Whatever else they do, they first try to speak in one of the latest calls, and in any call.
  @act(me, :say(CallId(@model.calls.size - post), "by number"))
  @act(me, :say(none, "to anyone"))

  mine = CallId(@model.call_of(me) else 0)
  action: Action = match deck[rng.below(deck.size)] {
    :drop_out => {
      @live.leave(edit tx, @sessions[me], @present())
      @sessions.swap_remove(me)
      @model.leave([me])
      return true
    }
    :change_holder => {
      @assign(post, if rng.below(8) == 0 { none } else { me })
      return true
    }
    :pass_a_minute => {
      @pass_a_minute()
      return true
    }
    :cancel =>
      :cancel(CallId(@model.waiting_call_of(people[rng.below(people.size)]) else Int(mine)))
    :call => :call(posts[post])
    :decline => :decline(mine)
    :hang_up => {
      // Naming other calls first makes no difference.
      latest = @model.calls.size
      for id in latest - 4..=latest {
        if CallId(id) != mine { @act(me, :hang_up(CallId(id))) }
      }

      :hang_up(if post == 0 { none } else { mine })
    }
    :answer => :answer(mine)
    :cut_off => {
      leavers = people.filter(_ => rng.below(3) == 0)
      @live.cut_off(edit tx, Set.of(leavers), @present())
      for person in leavers { @sessions.swap_remove(person) }
      @model.leave(leavers)
      return true
    }
    :wait => :wait(posts[post])
  }

  @act(me, action)
  action.may_free_someone()
}

// The model's line always moves, so this also checks that the server's needn't have.
fn Night.move_lines(edit self, server_moves: Bool = true) {
  var tx = Tx.for_test()
  if server_moves { @live.move_line(edit tx, @present()) }
  @model.move_line()
}

fn Night.compare(edit self) {
  for person, session in @sessions {
    expect @live.take_outbox(session) == replace(edit @model.heard[person], "")
  }

  for post, role in posts {
    waiting = @model.find(call => call.state == :waiting and call.other_post == post)
    expect @live.line.describe(role) == waiting.map(id => {
      call = @model.calls[id]
      "{id} {call.caller} 1970-01-01T{(call.at / 60).zero_pad(2)}:{(call.at % 60).zero_pad(2)}:00Z"
    })
  }
}

fn play_night(seed: u32) {
  var night = Night.new(), rng = random.new(seed)
  for _ in 0..200 {
    server_moves = night.play(edit rng)
    night.move_lines(server_moves)
    night.compare()
  }
}

test "calls wait and move just as in a plain model" (seed: u32) { play_night(seed) }

test "the first few hundred nights match the model" {
  for seed in 0..300 { play_night(u32(seed)) }
}

test "when two rings end at the same instant, the call with the lower number moves first" {
  var night = Night.new()
  for person in people { night.dial_in(person) }
  night.act("di", :call("ward"))
  night.act("ann", :answer(CallId(1)))
  night.act("ed", :wait("ward"))

  // Call 2 rings Ann and call 3 rings Bo, in the same minute and in either order.
  free_ann = ("di", Action.hang_up(none))
  ring_bo = ("flo", Action.call("icu"))
  for (person, action) in each([free_ann, ring_bo], [ring_bo, free_ann]) {
    night.act(person, action)
    night.move_lines()
  }

  night.compare()
  for _ in 0..ring_minutes { night.pass_a_minute() }
  night.move_lines()

  // Bo's phone was still ringing when call 2 moved.
  expect night.model.heard["ed"] == "* WAITING 2 bo icu\n* RINGING 2 bo icu\n"
  night.compare()
}
