// Why a request was refused. The client gets "ERR", the code and the explanation.
pub table Refusal | explanation: Str {
  unknown_command | "that isn't a command"
  bad_arguments   | "the command takes other arguments"
  bad_name        | "a name is up to 40 of a-z, 0-9, '-', '.' and '_', and begins with a letter"
  not_signed_in   | "begin with HELLO and your token"
  not_allowed     | "you aren't allowed to do that"
  no_such_role    | "there's no such role"
  own_backup      | "a role can't be its own backup"
  too_many        | "there's no room for another"
}

pub fn Refusal.reply(self) -> Text { "ERR {@name.replace("_", "-")} {@explanation}" }
