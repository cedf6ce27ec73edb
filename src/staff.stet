// Who may dial in. The staff file lists them, and can change while the server runs.
import net
import settings
import server/auth_throttle
import server/config
import ./names { Person }
import ./staff_file

const coordinator_level = 1

// Returns whose token this is, or none if it's nobody's.
pub fn identify(socket: net.Conn, token: Str) -> Person? {
  if token.size < staff_file.min_token_size { return none }  // The file may have only its hash.
  match auth_throttle.verify_token_text(socket, token, current().tokens.value) {
    :valid(name) => Person.of(name)
    :invalid | :try_later => none
  }
}

pub fn is_token_of(person: Person, socket: net.Conn, token: Str) -> Bool {
  identify(socket, token) == person
}

// The staff at one moment. A call may ask about a thousand people, and `tokens` is slow to search.
pub type Staff { tokens: Frozen<config.Tokens>, names: Frozen<Set<Text>> }

pub fn Staff.has(self, person: Person) -> Bool { @names.has(person) }

pub fn Staff.is_coordinator(self, person: Person) -> Bool {
  @tokens.names_with(coordinator_level).has(person)
}

pub fn Staff.coordinators(self) -> Set<Person> {
  Set.of(@tokens.names_with(coordinator_level).filter_map(name => Person.of(name)))
}

// ## The staff file

pub shared port Roster = Latest { get, set }

pub type Latest { staff: Staff }

pub fn Latest.new(staff: Staff) -> Latest { Latest { staff } }

fn Latest.get(self) -> Staff { @staff }

fn Latest.set(edit self, take staff: Staff) { @staff = staff }

pub fn current() -> Staff { Roster.get() }

pub fn load(file: Path) -> Staff {
  tokens = staff_file.read(file)
  Staff { names: Frozen.of(Set.of(tokens.names())), tokens: Frozen.of(tokens) }
}

// Reads the file again at each SIGHUP. If it's unreadable or faulty, that's logged and the staff
// stay.
pub fn follow(file: Path, after_reload: fn()) {
  settings.on_reload(
    [file],
    forever,
    _ => load(file),
    staff => {
      Roster.set(staff)
      after_reload()
    },
  )
}
