// Why a request was refused. The client gets "ERR", the code and the explanation.
pub table Refusal | explanation: Str {
  not_text        | "a line has to be UTF-8 text, with no control characters"
  long_line       | "a line can be up to 2,048 bytes"
  bad_command     | "HELP lists the commands and their arguments"
  bad_name        | "a name is up to 40 of a-z, 0-9, '-', '.' and '_', and begins with a letter"
  bad_time        | "a time is now, +90m or 2027-01-08T20:00:00Z, and the end comes after the start"
  not_later       | "the new end has to be later than the cover's present end"
  not_signed_in   | "begin with HELLO and your token"
  replaced        | "a newer connection has taken over your phone"
  not_allowed     | "you aren't allowed to do that"
  no_such_role    | "there's no such role"
  no_such_person  | "that person isn't on the staff"
  no_such_shift   | "that role has no shift at that time"
  no_such_cover   | "that person has no cover at that time"
  no_such_offer   | "you have no open offer with that number"
  cover_loop      | "that cover would send calls round in a loop"
  stand_in_left   | "calls would go to a stand-in who has left the staff, so end that cover first"
  not_your_shift  | "a swap gives a shift of yours for one of someone else's"
  shift_changed   | "one of the shifts has changed since the swap was offered"
  past            | "that time has passed"
  overlap         | "part of that time is already arranged"
  in_use          | "that role has shifts to come, or is another's backup"
  own_backup      | "a role can't be its own backup"
  busy            | "end or decline your other call first"
  not_ringing     | "that call isn't ringing you"
  not_waiting     | "you have no waiting call with that number"
  no_call         | "you aren't in a conversation"
  other_call      | "that isn't the call that you're in"
  too_fast        | "the other person is behind with reading, so that wasn't sent"
  long_report     | "the report is too long, so ask about a shorter time"
  try_later       | "the server is too busy for that just now"
  too_many        | "there's no room for another"
}

// Clients rely on these codes. Most are just the refusal's name, and a few refusals share one.
fn Refusal.code(self) -> Text {
  match self {
    :not_later => "bad-time"
    :other_call => "no-call"
    :long_report => "too-long"
    else => @name.replace("_", "-")
  }
}

pub fn Refusal.reply(self) -> Text { "ERR {@code()} {@explanation}" }
