// Parses a client's line into a request.
import ./exchange { Action }
import ./names { Name, Person, RoleName }
import ./notices { CallId }
import ./offers { OfferId }
import ./refusal { Refusal }
import ./schedule { Shift }
import ./window { Window }

// It takes in the rest of this shift and all of the next, if shifts last up to 12 hours.
const coming_shift = 24h

pub type Request = query(Query) | change(Change) | phone(Action) | queue(RoleName) | gaps(Window)

// A question about the rota.
pub type Query =
  | help
  | roles
  | shifts(role: RoleName)
  | who(role: RoleName, moment: Moment)
  | offers
  | covers(away: Person)

pub type Change = plan(Plan) | arrange(Arrangement)

// A change that only a coordinator may make.
pub type Plan =
  | set_role(role: RoleName, backup: RoleName?)
  | retire_role(role: RoleName)
  | add_shift(Shift)
  | reassign(role: RoleName, moment: Moment, person: Person)
  | remove_shift(role: RoleName, moment: Moment)
  | extend_cover(away: Person, moment: Moment, until: Moment)

// A change that staff make among themselves.
pub type Arrangement =
  | ask_cover(by: Person, window: Window)
  | ask_swap(my_role: RoleName, my_time: Moment, their_role: RoleName, their_time: Moment)
  | accept(OfferId)
  | reject(OfferId)
  | end_cover(away: Person, moment: Moment)

// Returns the token from a connection's first line.
pub fn parse_hello(line: [u8]) -> Text? {
  [verb, token] = (try line.utf8()).words().list() else return none
  if verb.upper_ascii() == "HELLO" { token } else { none }
}

pub fn parse(line: [u8], now: Moment) -> Request {
  text = line.utf8() else fail Refusal.not_text

  // With a control character, such as CR, what one person says could pass for a notice.
  if text.char_list().any(c => c.is_unsafe_to_print()) { fail Refusal.not_text }
  (first_word, rest) = text.trim().cut(' ')
  arguments = rest else ""
  verb = first_word.upper_ascii()
  match (verb[..], arguments.words().list()) {
    ("CALL", [role]) => :phone(:call(name(role)))
    ("WAIT", [role]) => :phone(:wait(name(role)))
    ("CANCEL", [id]) => :phone(:cancel(CallId(number(id))))
    ("QUEUE", [role]) => :queue(name(role))
    ("ANSWER", [id]) => :phone(:answer(CallId(number(id))))
    ("DECLINE", [id]) => :phone(:decline(CallId(number(id))))
    ("SAY", [_, ..]) => :phone(:say(none, arguments))
    ("TELL", [id, _, ..]) => {
      :phone(:say(CallId(number(id)), arguments.trim_start().trim_prefix("{id} ")))
    }
    ("HANGUP", []) => :phone(:hang_up(none))
    ("HANGUP", [id]) => :phone(:hang_up(CallId(number(id))))
    ("HELP", []) => :query(:help)
    ("ROLES", []) => :query(:roles)
    ("SHIFTS", [role]) => :query(:shifts(name(role)))
    ("WHO", [role]) => :query(:who(name(role), now))
    ("WHO", [role, at]) => :query(:who(name(role), moment(at, now)))
    ("OFFERS", []) => :query(:offers)
    ("COVERS", [away]) => :query(:covers(name(away)))
    ("COVER", [by, from, until]) => arrange(:ask_cover(name(by), between(from, until, now)))
    ("SWAP", [mine, at, theirs, their_at]) => {
      arrange(:ask_swap(name(mine), moment(at, now), name(theirs), moment(their_at, now)))
    }
    ("ACCEPT", [id]) => arrange(:accept(OfferId(number(id))))
    ("REJECT", [id]) => arrange(:reject(OfferId(number(id))))
    ("UNCOVER", [away, at]) => arrange(:end_cover(name(away), moment(at, now)))
    ("GAPS", []) => :gaps(Window { from: now, until: now + coming_shift })
    ("GAPS", [from, until]) => :gaps(between(from, until, now))
    ("ROLE", [role]) => plan(:set_role(name(role), none))
    ("ROLE", [role, backup]) => plan(:set_role(name(role), name(backup)))
    ("RETIRE", [role]) => plan(:retire_role(name(role)))
    ("SHIFT", [role, person, from, until]) => {
      plan(:add_shift(Shift {
        role: name(role),
        window: between(from, until, now),
        person: name(person),
      }))
    }
    ("REASSIGN", [role, at, person]) => plan(:reassign(name(role), moment(at, now), name(person)))
    ("UNSHIFT", [role, at]) => plan(:remove_shift(name(role), moment(at, now)))
    ("EXTEND", [away, at, until]) =>
      plan(:extend_cover(name(away), moment(at, now), moment(until, now)))
    else => fail Refusal.bad_command
  }
}

fn plan(change: Plan) -> Request { :change(:plan(change)) }

fn arrange(change: Arrangement) -> Request { :change(:arrange(change)) }

fn name(word: Str) -> Name { Name.of(word) else fail Refusal.bad_name }

fn number(word: Str) -> Int { word.to_int() else fail Refusal.bad_command }

fn moment(word: Str, now: Moment) -> Moment {
  window.parse_time(word, now) else fail Refusal.bad_time
}

fn between(from: Str, until: Str, now: Moment) -> Window {
  Window.between(moment(from, now), moment(until, now)) else fail Refusal.bad_time
}

// What HELP lists.
pub const usage: List<Text> = [
  "CALL role",
  "WAIT role",
  "CANCEL call",
  "QUEUE role",
  "ANSWER call",
  "DECLINE call",
  "SAY words",
  "TELL call words",
  "HANGUP [call]",
  "ROLES",
  "SHIFTS role",
  "WHO role [time]",
  "OFFERS",
  "COVERS person",
  "COVER person from until",
  "SWAP my-role time their-role time",
  "ACCEPT offer",
  "REJECT offer",
  "UNCOVER person time",
  "GAPS [from until]",
  "ROLE role [backup]",
  "RETIRE role",
  "SHIFT role person from until",
  "REASSIGN role time person",
  "UNSHIFT role time",
  "EXTEND person time until",
]
