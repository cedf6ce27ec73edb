// Who may dial in. The staff file lists them, and can change while the server runs.
import net
import server/auth_throttle
import server/config { LiveTokens }
import ./names { Person }

const coordinator_level = 1

// Guesses from a private network, such as a hospital's, aren't throttled. And a shorter token can
// be locked out by someone else's guesses, which would cut off its owner's conversation.
const min_token_size = 16

// Returns whose token this is, or none if it's nobody's.
pub fn identify(socket: net.Conn, token: Str) -> Person? {
  if token.size < min_token_size { return none }
  match auth_throttle.verify_token_text(socket, token, LiveTokens.tokens().value) {
    :valid(name) => {
      person = Person.of(name)
      if person is none {
        Log.line("the staff file has a name that can't be used: {name}")
      }

      person
    }
    :invalid | :try_later => none
  }
}

// The staff at one moment.
pub type Staff { tokens: Frozen<config.Tokens> }

pub fn Staff.new(tokens: Frozen<config.Tokens>) -> Staff { Staff { tokens } }

pub fn current() -> Staff { Staff(LiveTokens.tokens()) }

pub fn Staff.has(self, person: Person) -> Bool { @tokens.has(person) }

pub fn Staff.everyone(self) -> Set<Text> { Set.of(@tokens.names()) }

pub fn Staff.is_coordinator(self, person: Person) -> Bool {
  @tokens.names_with(coordinator_level).has(person)
}
