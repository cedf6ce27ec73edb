// Reads the staff file. The library parses it, but allows some slips that have to be refused here.
import io
import system { At, Fs }
import server/config
import ./names { Person }

// Guesses from a private network, such as a hospital's, aren't throttled. And a shorter token can
// be locked out by someone else's guesses, which would cut off its owner's conversation.
pub const min_token_size = 16

pub fn read(file: Path) -> config.Tokens {
  contents = io.read(file) catch e { fail config.invalid("--staff", "can't read {e}") }
  fault = find_fault(contents) else return parse(file, contents)

  // If the library refuses an earlier line, that's the one to report.
  _ = parse(file, concat([contents.lines()[..fault.line - 1].join("\n"), "\n"]))
  fail config.invalid("--staff", "line {fault.line} {fault.problem}")
}

// The library only parses what it reads itself, so it's handed the bytes that were checked. A
// second read might find a file that has been replaced, or a pipe that's now empty.
fn parse(file: Path, contents: [u8]) -> config.Tokens {
  with Fs = AlreadyRead { contents } { config.tokens_from_file(file) }
}

type AlreadyRead { contents: List<u8> }

AlreadyRead is Fs {
  fn read(self, _at: At, max_bytes: Int) -> Fs.read {
    if @contents.size > max_bytes { :failed(:too_large) } else { :ok(@contents) }
  }

  forward begin,
    write,
    list,
    list_with_stat,
    stat_path,
    prefetch,
    mkdir,
    mkdir_above,
    rename,
    remove
}

// `problem` quotes nothing from the line, since a token may be in the wrong column.
data Fault { line: Int, problem: LogLine }

fn find_fault(contents: [u8]) -> Fault? {
  var lines_by_name = Map<Person, Int>()
  for index, bytes in (contents.strip_prefix("\u{feff}") else contents).lines() {
    line = index + 1
    text = bytes.utf8() else return Fault { line, problem: "isn't UTF-8" }
    [name, _, token] = text.words().list() else continue  // It's for the library to judge.
    if name.starts_with("#") { continue }
    person = Person.of(name) else return Fault {
      line,
      problem: "has a name that isn't allowed: a name is up to 40 of a-z, 0-9, '-', '.' and '_', and begins with a letter",
    }

    if lines_by_name.get(person) is some(earlier) {
      return Fault { line, problem: "has the same name as line {earlier}" }
    }

    // A token that's given by its hash always passes this.
    if token.char_count() < min_token_size {
      return Fault { line, problem: "has a token of fewer than {min_token_size} characters" }
    }

    lines_by_name[person] = line
  }

  none
}
