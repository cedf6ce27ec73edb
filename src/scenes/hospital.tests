// The hospital that every scene is set in, and the helpers that scenes share. A scene is a test
// that runs the real main on a simulated network, disk and clock.
import time
import server/scenarios { close, move_clock, reload_config, wait, write_bytes }
import ../main

// ## The staff

// Cora is the coordinator. Nina, Nora and Ned are nurses, and the rest are doctors.
pub const everyone: List<Text> = ["cora", "nina", "nora", "ned", "ann", "bo", "cy", "di"]

pub fn token_of(person: Str) -> Text { "the-secret-token-of-{person}" }

// A token is replaced when a phone is lost.
pub fn new_token_of(person: Str) -> Text { "a-new-token-for-{person}" }

pub fn staff_file(
  without: [Text] = [],
  new_tokens: [Text] = [],
  coordinators: [Text] = ["cora"],
) -> Text {
  everyone
    .filter(person => not without.has(person))
    .map(person => {
      token = if new_tokens.has(person) { new_token_of(person) } else { token_of(person) }
      "{person} {Int(coordinators.has(person))} {token}\n"
    })
    .join("")
}

// Replaces the staff file, and sends SIGHUP.
pub fn reload(contents: [u8]) { reload_config([("staff", contents)]) }

// ## The server

// Runs the scenario with everyone dialed in, each on a connection with their own name.
pub fn with_server(options: List<Text> = [], scenario: fn()) {
  scenarios.run(
    main.main,
    settings: ["--listen", "127.0.0.1:8090", "--staff", "staff"] + options,
    files: [("staff", staff_file())],
    () => {
      for person in everyone { dial_in(person) }
      scenario()
    },
  )
}

// Starts another server. Returns its exit code, or none if it's listening a second later.
pub fn launch(options: Str = "", port: Int = 8090) -> Int? {
  server = scenarios.start_command("--listen 127.0.0.1:{port} --staff staff {options}".trim_end())
  code = server.wait_for_exit(1s)
  expect server.stdout().starts_with("listening ") == (code is none)
  code
}

// A change whose connection was lost may still be on its way to a slow disk.
pub fn let_saves_finish() { wait(10s) }

// ## Time

// A scene begins on 2027-03-01.
pub fn move_clock_to(date: Str) {
  moment = time.parse(date) else panic("{date} isn't a time")
  move_clock(moment - Moment.from_ms(scenarios.checkpoint().at))
}

pub fn april(day: Int) -> Text { "2027-04-{day.zero_pad(2)}T00:00:00Z" }

// ## Phones

pub fn dial_in(person: Str) {
  expect send(person, "HELLO {token_of(person)}") == "OK {person}"
}

pub fn redial(person: Str) {
  close(person)
  dial_in(person)
}

// Sends text on the named connection, which stays open, and returns the lines that arrive.
pub fn transmit(connection: Str, text: Str, patience: Duration) -> Text {
  write_bytes(connection, text, patience).bytes().utf8_lossy().trim_end()
}

// Returns the reply, along with any notices.
pub fn dial(connection: Str, line: Str) -> Text { transmit(connection, "{line}\n", 5s) }

// Returns just the reply.
pub fn send(connection: Str, line: Str) -> Text {
  dial(connection, line).lines().filter(each => not each.starts_with("* ")).join("\n")
}

// Sends a line that should be refused, and returns the refusal's code.
pub fn refusal_code(connection: Str, line: Str) -> Text {
  reply = send(connection, line)
  ["ERR", code, ..] = reply.words().list() else return reply
  code
}

// Returns the notices that have arrived.
pub fn hear(connection: Str) -> Text { transmit(connection, "", 100ms) }

// Returns the notices that have arrived for anyone, each after that person's name.
pub fn hear_everyone(except: [Text] = []) -> List<Text> {
  everyone
    .filter(person => not except.has(person))
    .flat_map(person => hear(person).lines().map(line => "{person} {line}"))
}

// ## The rota

pub fn plan(lines: [Str]) {
  for line in lines { expect send("cora", line) == "OK" }
}

// Ann has ward7 for the next eight hours, and its calls climb to Cy on reg.
pub fn plan_ward7() {
  plan(["ROLE reg", "ROLE ward7 reg", "SHIFT ward7 ann now +8h", "SHIFT reg cy now +8h"])
}

// The same, and then they climb to Di on con.
pub fn plan_ladder() {
  plan_ward7()
  plan(["ROLE con", "ROLE reg con", "SHIFT con di now +8h"])
}

// Ann, Bo and Cy have ward7 in turn, and it has no backup.
pub fn plan_three_shifts() {
  plan([
    "ROLE ward7",
    "SHIFT ward7 ann now +8h",
    "SHIFT ward7 bo +9h +16h",
    "SHIFT ward7 cy +17h +24h",
  ])
}

// Makes an offer, and returns its number.
pub fn offer(person: Str, line: Str) -> Text {
  reply = send(person, line)
  reply.strip_prefix("OK ") else panic("the offer was refused: {reply}")
}

pub fn agree_cover(away: Str, by: Str, window: Str) {
  expect send(by, "ACCEPT {offer(away, "COVER {by} {window}")}") == "OK"
}

// Returns the people who have a role's shifts, in order.
pub fn on_schedule(role: Str) -> Text {
  send("cora", "SHIFTS {role}").lines()[1..].map(line => line.cut(' ').0).join(" ")
}

// ## Calls

// Places a call, which should get this number and ring the role's holder.
// `how` is how they come to hold it.
pub fn ring(caller: Str, role: Str, callee: Str, id: Int, how: Str = "on the schedule") {
  expect dial(caller, "CALL {role}") == "OK {id}\n* RINGING {id} {callee} {role}"
  expect hear(callee) == "* RING {id} {caller} {role}: {callee} is {how}"
}

// The same, and has it answered.
pub fn connect(caller: Str, role: Str, callee: Str, id: Int, how: Str = "on the schedule") {
  ring(caller, role, callee, id, how)
  expect dial(callee, "ANSWER {id}") == "OK"
  expect hear(caller) == "* CONNECTED {id} {callee} {role}: {callee} is {how}"
}

// Ann has ward7, whose calls climb to Cy. She's talking to Nina, in call 1.
pub fn with_busy_ward(options: List<Text> = [], scenario: fn()) {
  with_server(options, () => {
    plan_ward7()
    connect("nina", "ward7", "ann", 1)
    scenario()
  })
}

pub fn wait_for_ann(caller: Str, id: Int) {
  expect dial(caller, "WAIT ward7") == "OK {id}\n* WAITING {id} ann ward7"
  expect hear("ann") == "* QUEUED {id} {caller} ward7"
}

// Talks until the other person, who isn't reading, has 64 KB of notices unsent.
pub fn flood_from(speaker: Str) {
  while send(speaker, "SAY {"x".repeat(2_000)}") == "OK" {}
}
