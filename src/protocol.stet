// Parses a client's line into a request.
import ./names { RoleName }
import ./refusal { Refusal }

pub type Request = query(Query) | plan(Plan)

// A question about the rota.
pub type Query = | roles

// A change to the schedule, which only a coordinator may make.
pub type Plan = | set_role(role: RoleName, backup: RoleName?)

// Returns the token from a connection's first line.
pub fn parse_hello(line: [u8]) -> Text? {
  [verb, token] = (try line.utf8()).words().list() else return none
  if verb.upper_ascii() == "HELLO" { token } else { none }
}

pub fn parse(line: [u8]) -> Request {
  text = line.utf8() else fail Refusal.unknown_command
  (verb, rest) = text.trim().cut(' ')
  arguments = (rest else "").words().list()
  match verb.upper_ascii() {
    "ROLE" => match arguments {
      [role] => :plan(:set_role(parse_role(role), none))
      [role, backup] => :plan(:set_role(parse_role(role), parse_role(backup)))
      else => fail Refusal.bad_arguments
    }
    "ROLES" => bare(arguments, :query(:roles))
    else => fail Refusal.unknown_command
  }
}

// For a command that takes no arguments.
fn bare(arguments: [Str], take request: Request) -> Request {
  if not arguments.is_empty() { fail Refusal.bad_arguments }
  request
}

fn parse_role(word: Str) -> RoleName { RoleName.of(word) else fail Refusal.bad_name }
